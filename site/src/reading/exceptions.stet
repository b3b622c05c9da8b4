// Reads what a citation leaves out, as in "clause 9 (other than clause 9.3)".
import ./citations { Citation }
import ./cues
import ./labels { Here }
import ./list_ends { Role }
import ./number_lists
import ./numbers
import ./sentences { Sentence }

pub const excepting: List<Text> = [
  "other than", "except", "excepting", "excluding", "save", "apart from", "but not",
  "and not", "but excluding", "not including", "with the exception of", "exclusive of",
]

// Adds the exceptions that follow the whole of a list, with or without brackets.
pub fn add_trailing(here: Here, sentence: Sentence, take list: Citation, role: Role) -> Citation {
  at = sentence.after(list.end, "to the contrary") else list.end
  open = sentence.at(at)
  after =
    sentence.after_any(if open is "(" | "," { at + 1 } else { at }, excepting) else return list
  excepted = citations.read_excepted(here, sentence, after, role, list.labels) else return list
  if excepted.labels.is_empty() {
    return Citation { ..list, guess: list.guess else excepted.guess }
  }

  is_closed = open == "(" and sentence.at(excepted.end) == ")"
  Citation {
    ..list,
    exceptions: citations.merged(list.exceptions, excepted.labels),
    guess: list.guess else excepted.guess,
    end: excepted.end + if is_closed { 1 } else { 0 },
  }
}

// Adds the rest of the list's clauses that are named in excepting brackets at `at`, as in "(other
// than in respect of clause 9.3)". Brackets such as "(except as…)" have a force of their own.
pub fn add_roundabout(here: Here, sentence: Sentence, at: Int, take list: Citation) -> Citation {
  start = sentence.after_any(at, ["(", "to the contrary ("]) else return list
  close = closing(sentence, start) else return list
  is_excepting = sentence.after_any(start, excepting) is not none
    or sentence.at(close - 1) is "excepted" | "excluded"
  if not is_excepting or cues.read(sentence, start) is not none { return list }

  var inner = max(start, list.end)
  while inner < close {
    cited = citations.read(here, sentence, inner) else Citation { end: inner + 1 }
    for label in cited.labels {
      is_inside = list.is_everything or list.labels.any(outer => here.outline.is_in(label, outer))
      if is_inside and not list.exceptions.has(label) {
        list.exceptions.push(label)
        list.has_loose_exception = true
      }
    }

    inner = cited.end
  }

  list
}

// An exception in brackets. It may name no clause, as "(except for fraud)" doesn't.
pub data Bracket { labels: List<Text>, end: Int }

// Reads one that opens at `at`, and follows the clauses `within`. It's none if the brackets go on
// to cite something else, which would be lost inside them.
pub fn read_bracket(here: Here, sentence: Sentence, at: Int, within: [Text]) -> Bracket? {
  if sentence.at(at) != "(" { return none }

  start = try sentence.after_any(at + 1, excepting)
  close = try closing(sentence, start)
  excepted = citations.read_excepted(here, sentence, start, :object, within)
    else Citation { end: start }
  for rest in excepted.end..close {
    if citations.starts_at(here, sentence, rest) { return none }
  }

  Bracket { labels: excepted.labels, end: close + 1 }
}

// Whether a list goes on past brackets at `at` that open as an exception, but can't be read as one.
pub fn cuts_list_short(here: Here, sentence: Sentence, at: Int) -> Bool {
  if sentence.at(at) != "(" or read_bracket(here, sentence, at, []) is not none { return false }
  start = sentence.after_any(at + 1, excepting) else return false
  close = closing(sentence, start) else return false
  next = number_lists.after_joint(sentence, close + 1) else return false
  sentence.kind_at(next) == :number or citations.starts_at(here, sentence, next)
}

// Reading brackets within brackets is recursive, so there's a limit to how deep they're followed.
const deepest_brackets = 3

pub fn closing(sentence: Sentence, from: Int) -> Int? {
  var depth = 1
  for at in from..sentence.tokens.size {
    if sentence.at(at) == "(" { depth += 1 }
    if sentence.at(at) == ")" { depth -= 1 }
    if depth == 0 { return at }
    if depth > deepest_brackets { return none }
  }

  none
}

// An excepted number may be counted within what it's excepted from, as it is in "Schedule 1 (other
// than paragraph 3)" and "Article 2 (other than Section 3 thereof)".
pub fn inner_labels(
  here: Here,
  within: [Text],
  word: Str,
  number: Str,
  is_thereof: Bool,
) -> List<Text>? {
  outer = try within.last()
  division = outer.cut_text(" para ").0.cut_text(" Section ").0
  kind = numbers.division_of(division)
  is_inner = if kind == :article {
    not numbers.is_article_word(word)
  } else {
    is_thereof or word != "clause" or division != outer
  }

  found: List<Text> = if kind is not none and is_inner {
    try here.labels_within(division, number, word)
  } else if is_thereof and not number.has('.') and not within.has(number.cut('(').0) {
    ["{outer}.{number}"]
  } else {
    return none
  }

  if here.outline.has(found[0]) { found } else { none }
}
