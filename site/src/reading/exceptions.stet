// Reads the forms that an exception may take, as in "clause 9 (other than clause 9.3)". Which of
// them count, and in what order, is for tails.stet to decide.
import ./citations { Citation }
import ./contexts { Context }
import ./cues
import ./examples
import ./labels { Here }
import ./list_ends { Role }
import ./numbers
import ./predicates
import ./references { Doubt }
import ./sentences { Sentence }

pub data Exception {
  // Its words run from the token `from` up to `end`.
  from: Int,
  end: Int,
  // It may name no clause, as "(except for fraud)" doesn't.
  labels: List<Text> = [],
  // The clauses that are given as examples on the way to it.
  examples: List<Text> = [],
  // It's put in words that could mean less than the whole of a clause.
  is_loose: Bool = false,
  // Why it may not mean the clauses that it's taken to.
  guess: Doubt? = none,
}

pub const excepting: List<Text> = [
  "other than", "except", "excepting", "excluding", "save", "apart from", "aside from", "but not",
  "and not", "but excluding", "not including", "with the exception of", "exclusive of",
]

// Unlike an aside such as ", for fraud,", these take nothing from an exception or an example.
const emphases: List<Text> = predicates.adverbs + [
  "for the avoidance of doubt", "for avoidance of doubt", "to avoid doubt", "for clarity",
  "for the sake of clarity", "for certainty", "for greater certainty", "in any case", "of course",
  "nevertheless", "in particular", "specifically", "expressly", "without limitation",
  "but not limited to", "but not only",
]

// Steps over any such words, and the commas or brackets around them.
pub fn after_emphasis(sentence: Sentence, at: Int) -> Int {
  var end = at
  loop {
    open = sentence.at(end)
    after =
      sentence.after_any(if open is "," | "(" { end + 1 } else { end }, emphases) else return end
    end = if open == "(" {
      sentence.after(after, ")") else return end
    } else {
      sentence.skip(after, [","])
    }
  }
}

// Returns where what's excepted begins, given where words such as "except" end.
pub fn after_words(sentence: Sentence, end: Int) -> Int {
  after_emphasis(
    sentence,
    if sentence.after(end, "for the") is none { sentence.skip(end, ["for"]) } else { end },
  )
}

// Reads the whole of one whose brackets open at `at`, and follow the clauses `within`. It's none if
// they go on to cite something else, which would be lost inside them.
pub fn read_bracket(context: Context, sentence: Sentence, at: Int, within: [Text]) -> Exception? {
  if sentence.at(at) != "(" { return none }

  start = try sentence.after_any(at + 1, excepting)
  close = try closing(sentence, start)
  excepted = citations.read_excepted(context, sentence, start, :object, within)
    else Citation { end: start }
  if is_yielding(context, sentence, at + 1, within, excepted) { return none }

  for rest in excepted.end..close {
    if citations.starts_at(context, sentence, rest) { return none }
  }

  Exception { from: at, end: close + 1, labels: excepted.labels }
}

// Reads one that comes straight after the list, with or without brackets, as far as its last
// clause.
pub fn read_adjoining(
  context: Context,
  sentence: Sentence,
  list: Citation,
  role: Role,
) -> Exception? {
  from = list.end
  at = sentence.after(from, "to the contrary") else from
  open = sentence.at(at)
  start = if open is "(" | "," { at + 1 } else { at }
  after = try sentence.after_any(start, excepting)
  excepted = try citations.read_excepted(context, sentence, after, role, list.labels)
  if excepted.labels.is_empty() { return Exception { from, end: from, guess: excepted.guess } }
  if is_yielding(context, sentence, start, list.labels, excepted) { return none }

  is_closed = open == "(" and sentence.at(excepted.end) == ")"
  end = excepted.end + if is_closed { 1 } else { 0 }
  Exception { from, end, labels: excepted.labels, guess: excepted.guess }
}

// Reads whatever is cited in excepting brackets at `at`, as in "(other than in respect of clause
// 9.3)", from the token `unread` on. Brackets such as "(except as…)" have a force of their own.
pub fn read_roundabout(context: Context, sentence: Sentence, at: Int, unread: Int) -> Exception? {
  start = try sentence.after_any(at, ["(", "to the contrary ("])
  close = try closing(sentence, start)
  is_excepting = sentence.after_any(start, excepting) is not none
    or sentence.at(close - 1) is "excepted" | "excluded"
  if not is_excepting or cues.read(sentence, start) is not none { return none }

  labels = cited_between(context, sentence, max(start, unread), close)
  Exception { from: at, end: close + 1, labels, is_loose: true }
}

// Reads one that other words come before, as in "(including clause 9.1 but not clause 9.3)". It
// follows the clauses `within`, whose words end at `from`.
pub fn read_later(context: Context, sentence: Sentence, from: Int, within: [Text]) -> Exception? {
  var later = Exception { from, end: from }, at = sentence.after(from, "to the contrary") else from
  var close: Int? = none, is_example = false
  while at < sentence.tokens.size and cues.read(sentence, at) is none {
    word = sentence.at(at)
    if after_emphasis(sentence, at) > at {
      at = after_emphasis(sentence, at)
    } else if after_opening(sentence, at) is some(start) {
      excepted = try read_after_words(context, sentence, start, close, within)
      return Exception {
        ..excepted,
        from,
        labels: citations.merged(later.labels, excepted.labels),
        examples: later.examples,
      }
    } else if word == "including" {
      (at, is_example) = (at + 1, true)
    } else if word == "(" and close is none {
      is_example = is_example or examples.opens(sentence, at)
      (at, close) = (at + 1, some(try closing(sentence, at + 1)))
    } else if close == at {
      (at, close, is_example) = (at + 1, none, false)
      if not later.labels.is_empty() { later.end = at }
    } else if word is "," | "–" | "and" | "but" {
      // With no brackets, the examples end at a comma.
      (at, is_example) = (at + 1, is_example and (close is not none or word is "and" | "but"))
    } else if not is_example
        or word == ";"
        or (close is none and predicates.begins_verb(sentence, at)) {
      break
    } else if citations.read_excepted(context, sentence, at, :object, within) is some(example) {
      later.examples.extend(example.labels.filter(label => not example.exceptions.has(label)))
      later.labels.extend(example.exceptions)
      at = example.end
      if not example.exceptions.is_empty() { later.end = at }
    } else {
      at += 1
    }
  }

  if later.labels.is_empty() { none } else { later }
}

// Steps over words such as "excluding", or "but, however, not".
fn after_opening(sentence: Sentence, at: Int) -> Int? {
  if sentence.at(at) is "but" | "and"
      and sentence.after(after_emphasis(sentence, at + 1), "not") is some(end) {
    return end
  }

  sentence.after_any(at, excepting)
}

// Reads what follows those words. If they're in brackets, `close` is where those end.
fn read_after_words(
  context: Context,
  sentence: Sentence,
  start: Int,
  close: Int?,
  within: [Text],
) -> Exception? {
  plain = citations.read_excepted(context, sentence, start, :object, within)
  after = predicates.after_aside(sentence, start) else start
  excepted = plain else citations.read_excepted(context, sentence, after, :object, within)
  if close is some(end) {
    rest = cited_between(context, sentence, excepted?.end else start, end)
    labels = citations.merged(excepted?.labels else [], rest)
    if labels.is_empty() { return none }
    return Exception {
      from: start,
      end: end + 1,
      labels,
      is_loose: plain is none or not rest.is_empty(),
    }
  }

  cited = try excepted
  if cited.labels.is_empty() or predicates.begins_verb(sentence, cited.end) { return none }
  Exception { from: start, end: cited.end, labels: cited.labels, is_loose: plain is none }
}

// Whether the words at `at` are an "except under" that has a force of its own. It has if what it
// cites is no part of the clauses `within`.
fn is_yielding(
  context: Context,
  sentence: Sentence,
  at: Int,
  within: [Text],
  cited: Citation,
) -> Bool {
  if cited.labels.is_empty() or sentence.after_any(at, cues.excepting_under) is none {
    return false
  }

  is_inside =
    cited.labels.any(label => within.any(outer => context.here.outline.is_in(label, outer)))
  context.except_under == :yields or not (is_inside or within.is_empty())
}

pub fn cited_between(context: Context, sentence: Sentence, from: Int, to: Int) -> List<Text> {
  var labels = List<Text>(), at = from
  while at < to {
    cited = citations.read(context, sentence, at) else Citation { end: at + 1 }
    labels.extend(cited.labels)
    at = cited.end
  }

  labels
}

// Reading brackets within brackets is recursive, so there's a limit to how deep they're followed.
const deepest_brackets = 3

pub fn closing(sentence: Sentence, from: Int) -> Int? {
  var depth = 1
  for at in from..sentence.tokens.size {
    if sentence.at(at) == "(" { depth += 1 }
    if sentence.at(at) == ")" { depth -= 1 }
    if depth == 0 { return at }
    if depth > deepest_brackets { return none }
  }

  none
}

// An excepted number may be counted within what it's excepted from, as it is in "Schedule 1 (other
// than paragraph 3)" and "Article 2 (other than Section 3 thereof)".
pub fn inner_labels(
  here: Here,
  within: [Text],
  word: Str,
  number: Str,
  is_thereof: Bool,
) -> List<Text>? {
  outer = try within.last()
  division = outer.cut_text(" para ").0.cut_text(" Section ").0
  kind = numbers.division_of(division)
  is_inner = if kind == :article {
    not numbers.is_article_word(word)
  } else {
    is_thereof or word != "clause" or division != outer
  }

  found: List<Text> = if kind is not none and is_inner {
    try here.labels_within(division, number, word)
  } else if is_thereof and not number.has('.') and not within.has(number.cut('(').0) {
    ["{outer}.{number}"]
  } else {
    return none
  }

  if here.outline.has(found[0]) { found } else { none }
}
