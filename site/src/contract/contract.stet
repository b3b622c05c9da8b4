// A contract that has been read: its clauses, its links, and the ranking that they make.
import ../reading/outline { Clause, Outline }
import ../reading/parser
import ../reading/references { Reading }
import ../rules/chains { Ranking }
import ../rules/priority { Span, Wording }
import ./corrections { Anchor, Draft }
import ./links { Link }

// A link and its wording have the same position, so a step in a chain leads back to its words.
pub type Contract {
  pub readonly outline: Outline,
  pub readonly spans: List<Span>,
  pub readonly links: List<Link>,
  pub readonly ranking: Ranking,
}
  claim @ranking.clause_count == @outline.clauses.size and @ranking.wordings.size == @links.size
  claim every index, link in @links { @ranking.wordings[index].force == link.reading.force }

pub fn Contract.new(draft: Draft) -> Contract {
  outline = parser.parse(draft.text)
  spans = outline.spans()
  all = links.all(outline, draft)
  wordings = all.map(link => wording_of(outline, spans, link))
  ranking = Ranking { clause_count: outline.clauses.size, wordings }
  Contract { outline, spans, links: all, ranking }
}

fn wording_of(outline: Outline, spans: [Span], link: Link) -> Wording {
  claim result.force == link.reading.force and result.is_blanket == link.reading.is_blanket
  claim result.targets == spans_named(outline.clauses, spans, link.reading.targets)
  claim result.exceptions == spans_named(outline.clauses, spans, link.reading.exceptions)

  // If two clauses have the same number, words in one don't speak for the other.
  own = link.reference.clause
  subjects = link.reading.subjects.flat_map(label => {
    named = spans_named(outline.clauses, spans, [label])
    if named.any(span => span.has(own)) { named.filter(span => span.has(own)) } else { named }
  })

  Wording {
    subjects,
    force: link.reading.force,
    targets: spans_named(outline.clauses, spans, link.reading.targets),
    is_blanket: link.reading.is_blanket,
    exceptions: spans_named(outline.clauses, spans, link.reading.exceptions),
  }
}

fn spans_named(clauses: [Clause], spans: [Span], labels: [Text]) -> List<Span> {
  require spans.size == clauses.size
  claim every index, clause in clauses {
    if labels.has(clause.label) { result.has(spans[index]) }
  }

  claim every span in result {
    any index, clause in clauses { span == spans[index] and labels.has(clause.label) }
  }

  var named = List<Span>()
  for index, clause in clauses {
    if labels.has(clause.label) { named.push(spans[index]) }
  }

  named
}

pub fn Contract.label(self, clause: Int) -> Str { @outline.clauses[clause].label }

pub fn Contract.link_at(self, anchor: Anchor) -> Int? {
  @links.find_where(link => link.anchor == anchor)
}

// Puts a reading in a few words, such as "5.1 yields to 9 (except 9.3)".
pub fn summary(reading: Reading) -> Text {
  "{listed(reading.subjects)} {verb(reading)} {objects(reading)}"
}

fn verb(reading: Reading) -> Str {
  match (reading.force, reading.subjects.size == 1) {
    (:yields, true) => "yields to"
    (:yields, false) => "yield to"
    (:overrides, true) => "overrides"
    (:overrides, false) => "override"
    (:mentions, true) => "mentions"
    (:mentions, false) => "mention"
  }
}

pub fn objects(reading: Reading) -> Text {
  named = if reading.is_blanket {
    "every other clause"
  } else if reading.targets.is_empty() {
    "another document"
  } else {
    listed(reading.targets)
  }

  if reading.exceptions.is_empty() {
    named
  } else {
    "{named} (except {listed(reading.exceptions)})"
  }
}

pub fn listed(labels: [Text]) -> Text {
  if labels.size <= 1 { return labels.join("") }
  "{labels[..labels.size - 1].join(", ")} and {labels[labels.size - 1]}"
}
