// The contract's orders of precedence, and the tiers of clauses that they make.
import ../reading/groups { Group, group_of }
import ../reading/outline { Clause }
import ../reading/passages { OrderReading, Passage }
import ../reading/tier_names { TierReading }
import ../rules/priority { Span }
import ../rules/tiers { Tier, Tiering }
import ./contract { are_named, listed, spans_named }

// A passage, with the reading that's in force for it.
pub data Order { passage: Passage, reading: OrderReading }

pub fn all(found: [Passage]) -> List<Order> {
  found.map(passage => Order { passage, reading: passage.reading })
}

// The tiers have all that the reading names, and no more. What's no order has none.
pub spec fn is_tiering_of(
  clauses: [Clause],
  spans: [Span],
  reading: OrderReading,
  tiering: Tiering,
) -> Bool {
  tiering.places.size == clauses.size
    and tiering.tiers.size == (if reading.is_order { reading.tiers.size } else { 0 })
    and every index, tier in tiering.tiers {
      is_tier_of(clauses, spans, reading.tiers[index], tier)
    }
}

pub spec fn is_tier_of(clauses: [Clause], spans: [Span], reading: TierReading, tier: Tier) -> Bool {
  are_named(clauses, spans, reading.labels, tier.numbered)
    and are_named(clauses, spans, reading.exceptions, tier.exceptions)
    and are_swept(clauses, spans, reading.groups, tier.swept)
}

// `swept` has the span of each top-level clause that's in one of these groups, and no other.
spec fn are_swept(clauses: [Clause], spans: [Span], named: [Group], swept: [Span]) -> Bool {
  spans.size == clauses.size
    and (every index, clause in clauses {
      if clause.depth == 0 and named.has(group_of(clause.label)) { swept.has(spans[index]) }
    })
    and every span in swept {
      any index, clause in clauses {
        span == spans[index] and clause.depth == 0 and named.has(group_of(clause.label))
      }
    }
}

pub fn tiering_of(clauses: [Clause], spans: [Span], reading: OrderReading) -> Tiering {
  require spans.size == clauses.size
  claim is_tiering_of(clauses, spans, reading, result)

  if not reading.is_order { return Tiering([], clauses.size) }
  Tiering(reading.tiers.map(tier => tier_of(clauses, spans, tier)), clauses.size)
}

fn tier_of(clauses: [Clause], spans: [Span], reading: TierReading) -> Tier {
  require spans.size == clauses.size
  claim is_tier_of(clauses, spans, reading, result)

  Tier {
    numbered: spans_named(clauses, spans, reading.labels),
    swept: spans_swept(clauses, spans, reading.groups),
    exceptions: spans_named(clauses, spans, reading.exceptions),
  }
}

fn spans_swept(clauses: [Clause], spans: [Span], named: [Group]) -> List<Span> {
  require spans.size == clauses.size
  claim are_swept(clauses, spans, named, result)

  var swept = List<Span>()
  for index, clause in clauses {
    if clause.depth == 0 and named.has(group_of(clause.label)) { swept.push(spans[index]) }
  }

  swept
}

// Puts an order in a few words, such as "Schedule 2, then the clauses".
pub fn summary(reading: OrderReading) -> Text {
  if not reading.is_order { return "No order" }
  if reading.tiers.is_empty() { return "No tiers" }
  reading.tiers.map(tier => tier_summary(tier)).join(", then ")
}

pub fn tier_summary(tier: TierReading) -> Text {
  if tier.is_empty() { return "an empty tier" }

  named = listed(tier.groups.map(group => group.title()) + tier.labels)
  if tier.exceptions.is_empty() { named } else { "{named} (except {listed(tier.exceptions)})" }
}
