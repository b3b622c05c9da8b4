// A contract that has been read: its clauses, its links and orders, and how those rank them.
import ../reading/orders
import ../reading/outline { Clause, Outline }
import ../reading/parser
import ../reading/reader
import ../reading/references { Reading }
import ../rules/chains { Ranking }
import ../rules/conflicts
import ../rules/fallback
import ../rules/giving_way
import ../rules/priority { Span, Wording }
import ../rules/standings { Standing }
import ../rules/tiers { Tiering }
import ./corrections { Anchor, Correction, Draft, OrderCorrection }
import ./links { Link, Origin }
import ./precedence { Order, is_tiering_of }

// A link and its wording have the same position, so a step in a chain leads back to its words. So
// have an order and its tiering.
pub type Contract {
  pub readonly outline: Outline,
  pub readonly spans: List<Span>,
  pub readonly links: List<Link>,
  pub readonly ranking: Ranking,
  pub readonly orders: List<Order>,
  pub readonly tierings: List<Tiering>,
  // The corrections whose words are gone, or are no longer read as one reference.
  pub readonly stranded: List<Correction>,
  pub readonly stranded_orders: List<OrderCorrection>,
}
  claim @ranking.clause_count == @outline.clauses.size and @ranking.wordings.size == @links.size
  claim @outline.has_spans(@spans)
  claim every index, link in @links {
    is_wording_of(@outline.clauses, @spans, link, @ranking.wordings[index])
  }
  claim every it in @ranking.wordings {
    conflicts.are_rival_parts(it, @ranking.wordings, it.rival_parts)
  }
  claim giving_way.has_given_way(@ranking) and conflicts.has_no_general_circle(@ranking)
  claim @tierings.size == @orders.size and every index, order in @orders {
    is_tiering_of(@outline.clauses, @spans, order.reading, @tierings[index])
  }

// The wording says all that the link's reading says, and no more.
pub spec fn is_wording_of(clauses: [Clause], spans: [Span], link: Link, wording: Wording) -> Bool {
  spans.size == clauses.size
    and wording.force == link.reading.force
    and wording.is_general == link.reading.is_blanket
    and are_named(clauses, spans, link.reading.targets, wording.targets)
    and are_named(clauses, spans, link.reading.exceptions, wording.exceptions)
    and are_subjects(clauses, spans, link, wording.subjects)
}

// `named` has the span of each clause that has one of these labels, and no other.
pub spec fn are_named(clauses: [Clause], spans: [Span], labels: [Text], named: [Span]) -> Bool {
  spans.size == clauses.size
    and (every index, clause in clauses {
      if labels.has(clause.label) { named.has(spans[index]) }
    })
    and every span in named {
      any index, clause in clauses { span == spans[index] and labels.has(clause.label) }
    }
}

pub spec fn are_subjects(clauses: [Clause], spans: [Span], link: Link, subjects: [Span]) -> Bool {
  (every index, span in spans {
    if is_subject(clauses, spans, link, index) { subjects.has(span) }
  })
    and every subject in subjects {
      any index, span in spans { subject == span and is_subject(clauses, spans, link, index) }
    }
}

pub spec fn is_subject(clauses: [Clause], spans: [Span], link: Link, index: Int) -> Bool {
  0 <= index < clauses.size
    and link.reading.subjects.has(clauses[index].label)
    and is_meant(clauses, spans, index, link.reference.clause)
}

// If two clauses have the same number, words in one don't speak for the other. `own` has the words.
spec fn is_meant(clauses: [Clause], spans: [Span], index: Int, own: Int) -> Bool {
  0 <= index < clauses.size == spans.size
    and (spans[index].has(own) or every twin, clause in clauses {
      if clause.label == clauses[index].label { not spans[twin].has(own) }
    })
}

pub fn Contract.new(draft: Draft) -> Contract {
  claim result.outline == parser.parse(draft.text)
  claim {
    found = reader.read(result.outline, orders.read(result.outline))
    links.are_links_of(result.outline, draft, found, result.links)
  }

  claim precedence.are_orders_of(result.outline, draft, orders.read(result.outline), result.orders)

  // Each correction is on a link or an order, or else is there to tell the lawyer about.
  claim every it in draft.corrections {
    result.stranded.has(it) == every link in result.links { link.anchor != it.anchor }
  }

  claim every it in result.stranded { draft.corrections.has(it) }
  claim every it in draft.orders {
    result.stranded_orders.has(it) == every order in result.orders { order.anchor != it.anchor }
  }

  claim every it in result.stranded_orders { draft.orders.has(it) }

  outline = parser.parse(draft.text)
  spans = outline.spans()
  passages = orders.read(outline)
  all = links.all(outline, draft, reader.read(outline, passages))
  wordings = conflicts.with_rival_parts(all.map(link => wording_of(outline, spans, link)))
  ranking = giving_way.applied(Ranking { clause_count: outline.clauses.size, wordings })
  stranded = draft.corrections.filter(it => all.all(link => link.anchor != it.anchor))
  all_orders = precedence.all(outline, draft, passages)
  tierings = all_orders.map(order => precedence.tiering_of(outline.clauses, spans, order.reading))
  stranded_orders = draft.orders.filter(it => all_orders.all(order => order.anchor != it.anchor))
  Contract {
    outline,
    spans,
    links: all,
    ranking,
    orders: all_orders,
    tierings,
    stranded,
    stranded_orders,
  }
}

fn wording_of(outline: Outline, spans: [Span], link: Link) -> Wording {
  claim is_wording_of(outline.clauses, spans, link, result)

  Wording {
    subjects: subjects_of(outline.clauses, spans, link),
    force: link.reading.force,
    targets: spans_named(outline.clauses, spans, link.reading.targets),
    is_general: link.reading.is_blanket,
    exceptions: spans_named(outline.clauses, spans, link.reading.exceptions),
  }
}

fn subjects_of(clauses: [Clause], spans: [Span], link: Link) -> List<Span> {
  require spans.size == clauses.size
  claim are_subjects(clauses, spans, link, result)

  var subjects = List<Span>()
  for label in link.reading.subjects {
    subjects.append(subjects_named(clauses, spans, label, link.reference.clause))
  }

  subjects
}

fn subjects_named(clauses: [Clause], spans: [Span], label: Text, own: Int) -> List<Span> {
  require spans.size == clauses.size
  claim every index, clause in clauses {
    if clause.label == label and is_meant(clauses, spans, index, own) { result.has(spans[index]) }
  }

  claim every span in result {
    any index, clause in clauses {
      span == spans[index] and clause.label == label and is_meant(clauses, spans, index, own)
    }
  }

  named = spans_named(clauses, spans, [label])
  if named.any(span => span.has(own)) { named.filter(span => span.has(own)) } else { named }
}

pub fn spans_named(clauses: [Clause], spans: [Span], labels: [Text]) -> List<Span> {
  require spans.size == clauses.size
  claim are_named(clauses, spans, labels, result)

  var named = List<Span>()
  for index, clause in clauses {
    if labels.has(clause.label) { named.push(spans[index]) }
  }

  named
}

pub fn Contract.label(self, clause: Int) -> Str { @outline.clauses[clause].label }

pub spec fn Contract.standing(self, clause: Int, center: Int) -> Standing {
  fallback.final_standing(@ranking, @tierings, clause, center)
}

pub fn Contract.link_at(self, anchor: Anchor) -> Int? {
  @links.find_where(link => link.anchor == anchor)
}

pub fn Contract.order_at(self, anchor: Anchor) -> Int? {
  @orders.find_where(order => order.anchor == anchor)
}

pub fn Contract.stranded_count(self) -> Int { @stranded.size + @stranded_orders.size }

// Returns the draft with a new text, and without the corrections to words that are no longer there.
// A confirmation goes too if its words now mean something else, as a range does with a new clause.
pub fn revised(draft: Draft, text: Str) -> Draft {
  (before, after) = (Contract(draft), Contract(Draft { ..draft, text }))
  Draft {
    text,
    corrections: draft.corrections.filter(
      it => outlasts(before.origin_at(it.anchor), after.origin_at(it.anchor))
    ),
    orders: draft.orders.filter(
      it => outlasts(before.order_origin_at(it.anchor), after.order_origin_at(it.anchor))
    ),
  }
}

fn outlasts(before: Origin?, after: Origin?) -> Bool {
  after is some(origin) and (origin == :confirmed or before != :confirmed)
}

fn Contract.origin_at(self, anchor: Anchor) -> Origin? { @links[try @link_at(anchor)].origin }

fn Contract.order_origin_at(self, anchor: Anchor) -> Origin? {
  @orders[try @order_at(anchor)].origin
}

// Puts a reading in a few words, such as "5.1 yields to 9 (except 9.3)".
pub fn summary(reading: Reading) -> Text {
  "{listed(reading.subjects)} {verb(reading)} {objects(reading)}"
}

fn verb(reading: Reading) -> Str {
  match (reading.force, reading.subjects.size == 1) {
    (:yields, true) => "yields to"
    (:yields, false) => "yield to"
    (:overrides, true) => "overrides"
    (:overrides, false) => "override"
    (:mentions, true) => "mentions"
    (:mentions, false) => "mention"
  }
}

pub fn objects(reading: Reading) -> Text {
  named = if reading.is_blanket {
    "every other clause"
  } else if reading.targets.is_empty() {
    "another document"
  } else {
    listed(reading.targets)
  }

  if reading.exceptions.is_empty() {
    named
  } else {
    "{named} (except {listed(reading.exceptions)})"
  }
}

pub fn listed(labels: [Text]) -> Text {
  if labels.size <= 1 { return labels.join("") }
  "{labels[..labels.size - 1].join(", ")} and {labels[labels.size - 1]}"
}
