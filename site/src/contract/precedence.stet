// Joins the orders of precedence that the page found with the lawyer's corrections, and makes their
// tiers.
import ../reading/groups { Group, group_of }
import ../reading/outline { Clause, Extent, Outline }
import ../reading/passages { OrderReading, Passage }
import ../reading/tier_names { TierReading }
import ../rules/priority { Span }
import ../rules/tiers { Tier, Tiering }
import ./contract { are_named, listed, spans_named }
import ./corrections { Anchor, Draft, OrderCorrection }
import ./links { Origin }

// A passage, with the reading that's in force for it.
pub data Order { anchor: Anchor, passage: Passage, reading: OrderReading, origin: Origin }

// No passage that was found is lost, nor an order that was added to a sentence that's still there,
// and there's no other order.
pub spec fn are_orders_of(
  outline: Outline,
  draft: Draft,
  found: [Passage],
  orders: [Order],
) -> Bool {
  is_kept = every passage in found {
    any order in orders { is_found_as(outline, draft, passage, order) }
  }

  is_added_kept = every correction in draft.orders {
    if links.applies(outline, correction.anchor) {
      any order in orders { is_added_by(outline, correction, order) }
    }
  }

  is_kept and is_added_kept and every order in orders {
    (any passage in found { is_found_as(outline, draft, passage, order) })
      or any correction in draft.orders { is_added_by(outline, correction, order) }
  }
}

// The order has the lawyer's reading if she gave one, and otherwise the page's, and it says which.
spec fn is_found_as(outline: Outline, draft: Draft, passage: Passage, order: Order) -> Bool {
  opaque
  saved = draft.order_at(order.anchor)
  order.passage == passage and order.anchor == anchor_of(outline, passage) and match order.origin {
    :found => saved is none and order.reading == passage.reading
    :confirmed => saved == order.reading and order.reading == passage.reading
    :corrected => saved == order.reading and order.reading != passage.reading
    :added => false
  }
}

spec fn is_added_by(outline: Outline, correction: OrderCorrection, order: Order) -> Bool {
  opaque
  order.origin == :added
    and correction.anchor.is_added
    and order.anchor == correction.anchor
    and order.reading == correction.reading
    and links.is_sentence_of(outline, order.anchor, order.passage.clause, order.passage.whole)
}

// Returns the orders as they come in the text.
pub fn all(outline: Outline, draft: Draft, found: [Passage]) -> List<Order> {
  claim are_orders_of(outline, draft, found, result)

  var orders = found.map(passage => order_for(outline, draft, passage))
  orders.append(added_orders(outline, draft))
  orders.sort_by(order => order.passage.phrase.from)
  orders
}

fn anchor_of(outline: Outline, passage: Passage) -> Anchor {
  links.anchor_within(outline, passage.clause, passage.whole, passage.phrase)
}

fn order_for(outline: Outline, draft: Draft, passage: Passage) -> Order {
  claim is_found_as(outline, draft, passage, result)

  anchor = anchor_of(outline, passage)
  reading = draft.order_at(anchor)
    else return Order { anchor, passage, reading: passage.reading, origin: :found }
  origin: Origin = if reading == passage.reading { :confirmed } else { :corrected }
  Order { anchor, passage, reading, origin }
}

fn added_orders(outline: Outline, draft: Draft) -> List<Order> {
  claim every correction in draft.orders {
    if links.applies(outline, correction.anchor) {
      any order in result { is_added_by(outline, correction, order) }
    }
  }

  claim every order in result {
    any correction in draft.orders { is_added_by(outline, correction, order) }
  }

  var orders = List<Order>()
  for correction in draft.orders {
    if added_order(outline, correction) is some(order) { orders.push(order) }
  }

  orders
}

// An order that's added by hand rests on a whole sentence, and is marked at the end of that.
fn added_order(outline: Outline, correction: OrderCorrection) -> Order? {
  claim if result is some(order) { is_added_by(outline, correction, order) }
  claim (result is not none) == links.applies(outline, correction.anchor)

  (anchor, reading) = (correction.anchor, correction.reading)
  (clause, whole) = try links.sentence_added_to(outline, anchor)
  passage = Passage { clause, whole, phrase: Extent { from: whole.to, to: whole.to }, reading }
  Order { anchor, passage, reading, origin: :added }
}

// The tiers have all that the reading names, and no more. What's no order has none.
pub spec fn is_tiering_of(
  clauses: [Clause],
  spans: [Span],
  reading: OrderReading,
  tiering: Tiering,
) -> Bool {
  tiering.places.size == clauses.size
    and tiering.tiers.size == (if reading.is_order { reading.tiers.size } else { 0 })
    and every index, tier in tiering.tiers {
      is_tier_of(clauses, spans, reading.tiers[index], tier)
    }
}

pub spec fn is_tier_of(clauses: [Clause], spans: [Span], reading: TierReading, tier: Tier) -> Bool {
  are_named(clauses, spans, reading.labels, tier.numbered)
    and are_named(clauses, spans, reading.exceptions, tier.exceptions)
    and are_grouped(clauses, spans, reading.groups, tier.grouped)
}

// `grouped` has the span of each top-level clause that's in one of these groups, and no other.
spec fn are_grouped(clauses: [Clause], spans: [Span], named: [Group], grouped: [Span]) -> Bool {
  spans.size == clauses.size
    and (every index, clause in clauses {
      if clause.depth == 0 and named.has(group_of(clause.label)) { grouped.has(spans[index]) }
    })
    and every span in grouped {
      any index, clause in clauses {
        span == spans[index] and clause.depth == 0 and named.has(group_of(clause.label))
      }
    }
}

pub fn tiering_of(clauses: [Clause], spans: [Span], reading: OrderReading) -> Tiering {
  require spans.size == clauses.size
  claim is_tiering_of(clauses, spans, reading, result)

  if not reading.is_order { return Tiering([], clauses.size) }
  Tiering(reading.tiers.map(tier => tier_of(clauses, spans, tier)), clauses.size)
}

fn tier_of(clauses: [Clause], spans: [Span], reading: TierReading) -> Tier {
  require spans.size == clauses.size
  claim is_tier_of(clauses, spans, reading, result)

  Tier {
    numbered: spans_named(clauses, spans, reading.labels),
    grouped: spans_grouped(clauses, spans, reading.groups),
    exceptions: spans_named(clauses, spans, reading.exceptions),
  }
}

fn spans_grouped(clauses: [Clause], spans: [Span], named: [Group]) -> List<Span> {
  require spans.size == clauses.size
  claim are_grouped(clauses, spans, named, result)

  var grouped = List<Span>()
  for index, clause in clauses {
    if clause.depth == 0 and named.has(group_of(clause.label)) { grouped.push(spans[index]) }
  }

  grouped
}

// Puts an order in a few words, such as "Order: Schedule 2, then the clauses".
pub fn summary(reading: OrderReading) -> Text {
  if not reading.is_order { return "No order" }
  if reading.tiers.is_empty() { return "Order with no tiers" }
  "Order: {reading.tiers.map(tier => tier_summary(tier)).join(", then ")}"
}

pub fn tier_summary(tier: TierReading) -> Text {
  if tier.is_empty() { return "an empty tier" }

  named = listed(tier.groups.map(group => group.title()) + tier.labels)
  if tier.exceptions.is_empty() { named } else { "{named} (except {listed(tier.exceptions)})" }
}
