// A contract's text, divided into its clauses.
import ../rules/priority { Span }

// A stretch of the contract's text, in bytes. A quotation is always one of these, and never a copy
// that was tidied up, so it has the contract's exact words.
pub data Extent { from: Int, to: Int }

pub fn Extent.covers(self, other: Extent) -> Bool { @from <= other.from and other.to <= @to }

pub fn Extent.overlaps(self, other: Extent) -> Bool { @from < other.to and other.from < @to }

pub data Clause {
  // What a reference would call it, such as "9.1(a)", "Schedule 1 para 2" or "Article 2 Section 1".
  label: Text,
  // What's printed beside it, such as "(a)".
  number: Text,
  heading: Text = "",
  parent: Int?,
  depth: Int,
  is_article: Bool = false,
}

// A clause can have several paragraphs, and one may come after its subclauses.
pub data Paragraph { clause: Int, is_first: Bool, extent: Extent }

pub data Outline {
  text: Text,
  // The lines before the first clause, such as the title and the parties.
  front: List<Extent> = [],
  clauses: List<Clause> = [],
  paragraphs: List<Paragraph> = [],
}

pub fn Outline.quote(self, extent: Extent) -> Str { @text[extent.from..extent.to] }

pub fn Outline.begins_line(self, extent: Extent) -> Bool {
  @text[..extent.from].trim_end_chars(ascii_set(" \t")).ends_with("\n")
}

// Whether `inner` is the clause `outer`, or is one of the deeper clauses that come straight after
// it.
pub spec fn Outline.includes(self, outer: Int, inner: Int) -> Bool {
  0 <= outer <= inner < @clauses.size
    and every between in outer + 1..=inner { @clauses[between].depth > @clauses[outer].depth }
}

// Each clause has a span, which has that clause, its subclauses and nothing else.
pub spec fn Outline.has_spans(self, spans: [Span]) -> Bool {
  spans.size == @clauses.size and every outer, span in spans {
    span.clause == outer
      and outer < span.end <= spans.size
      and every inner in 0..spans.size { span.has(inner) == @includes(outer, inner) }
  }
}

pub fn Outline.spans(self) -> List<Span> {
  claim @has_spans(result)

  depths = @clauses.map(clause => clause.depth)
  List.filled_by(depths.size, clause => priority.span_of(depths, clause))
}

pub fn Outline.find(self, label: Str) -> Int? {
  @clauses.find_where(clause => clause.label == label)
}

pub fn Outline.has(self, label: Str) -> Bool { @find(label) is not none }

// Returns a clause, and then each that it's a part of.
pub fn Outline.lineage(self, clause: Int) -> List<Int> {
  var lineage: List<Int> = [clause]
  while @clauses[lineage[lineage.size - 1]].parent is some(parent) { lineage.push(parent) }
  lineage
}

pub fn Outline.is_part_of(self, inner: Str, outer: Str) -> Bool {
  @lineage(@find(inner) else return false)[1..].any(clause => @clauses[clause].label == outer)
}

pub fn Outline.is_in(self, inner: Str, outer: Str) -> Bool {
  inner == outer or @is_part_of(inner, outer)
}

// Whether the paragraph at `index` is in a list's last item, and no part of that item follows it.
pub fn Outline.ends_list(self, index: Int) -> Bool {
  clause = @clauses[@paragraphs[index].clause]
  parent = clause.parent else return false
  next = @paragraphs[index + 1..].first_where(paragraph => paragraph.is_first)
  (clause.number.starts_with("(") or @words_of(parent).ends_with(":"))
    and (next is not some(it) or @clauses[it.clause].depth < clause.depth)
}

// The clause's own words, without those of its subclauses.
pub fn Outline.words_of(self, clause: Int) -> Str {
  @quote((@paragraphs.first_where(paragraph => paragraph.clause == clause) else return "").extent)
}

const caption_words = 7

// A few words to know a clause by: its heading, or else how it begins.
pub fn Outline.caption(self, clause: Int) -> Text {
  if not @clauses[clause].heading.is_empty() { return @clauses[clause].heading }
  words = @words_of(clause).words().list()
  if words.size <= caption_words { words.join(" ") } else { words[..caption_words].join(" ") + "…" }
}

pub fn Outline.title_of(self, clause: Int) -> Text { "{@clauses[clause].label} {@caption(clause)}" }

pub fn Outline.title(self) -> Str { @quote(@front.first() else return "Untitled contract") }
