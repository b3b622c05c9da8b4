// Reads the numbers in a citation, such as the "4 (Fees), 5 and 7 to 9" that follows "clauses".
import ./contexts { Context }
import ./cues
import ./exceptions { read_bracket }
import ./list_ends { Joint, joint_at }
import ./names
import ./numbers
import ./predicates
import ./sentences { Sentence }
import ./tails

// A number as it's written, and the word that joins it to the one before.
pub data Written {
  number: Text,
  joint: Text,
  // The token after the number and its heading.
  end: Int,
  // Where the list would end, if this number turns out to begin something else.
  parting: Joint? = none,
}

// Returns the numbers that follow `word`, which is "clause" or the like, and the position after
// them. With no word, they stop where another comes.
pub fn read_numbers(
  context: Context,
  sentence: Sentence,
  at: Int,
  word: Str?,
) -> (List<Written>, Int)? {
  var end = after_caption(context, sentence, at + 1)
  var written: List<Written> = [Written { number: try number_at(sentence, at), joint: "", end }]
  var is_plural = word is some(first) and names_several(sentence, at, first)
  loop {
    start = if word is none { end } else { after_tail(context, sentence, end) }
    if sentence.at(start) == "of" { return (written, start) }
    next = after_joint(sentence, start) else break
    joint = sentence.at(next - 1)
    is_repeated = word is some(first) and repeats(first, joint, sentence.at(next))
    position = if is_repeated { after_clause_word(sentence, next) } else { next }
    number = number_at(sentence, position) else break
    is_stray = if number.starts_with("(") {
      not written[written.size - 1].number.ends_with(")")
    } else {
      not is_repeated
        and (is_amount(sentence, next) or (joint == "," and not is_plural and not number.has('.')))
    }

    if is_stray { break }
    if is_repeated {
      is_plural = names_several(sentence, position, sentence.at(next))
    }

    parting = if is_repeated and not is_range(joint) {
      some(joint_at(sentence, start))
    } else {
      none
    }

    end = after_caption(context, sentence, position + 1)
    written.push(Written { number, joint, end, parting })
  }

  (written, after_inclusive(sentence, end))
}

pub fn after_inclusive(sentence: Sentence, at: Int) -> Int {
  sentence.after_any(at, ["inclusive", "( inclusive )"]) else at
}

pub const places: List<Text> = ["above", "below", "hereof", "herein"]

// Skips what can follow a number without ending its list, such as an exception or an example.
pub fn after_tail(context: Context, sentence: Sentence, at: Int) -> Int {
  place = sentence.after_any(at, places + ["thereof", "of this agreement"])
  if place is some(end) and is_range(sentence.at(end)) { return end }
  if sentence.after(at, "through to") is not none { return at + 1 }

  open = after_inclusive(sentence, at)
  tail = tails.read(context, sentence, open, [])
  if after_joint(sentence, tail.end) is none { tail.exception?.end else open } else { tail.end }
}

// `at` is the number that follows the word.
fn names_several(sentence: Sentence, at: Int, word: Str) -> Bool {
  word.ends_with("s") or sentence.at(at - 2) == "§"
}

// In "clause 4 and section 5 of the Act", the change of word shows that they're separate.
fn repeats(first: Str, joint: Str, word: Str) -> Bool {
  word.trim_suffix("s") == first.trim_suffix("s")
    or (is_range(joint) and numbers.is_clause_word(word))
}

// The word at `at` may be "cl." or "§§".
pub fn after_clause_word(sentence: Sentence, at: Int) -> Int { sentence.skip(at + 1, [".", "§"]) }

pub fn is_range(joint: Str) -> Bool { joint is "to" | "through" | "-" | "–" }

fn number_at(sentence: Sentence, at: Int) -> Text? {
  token = try sentence.tokens.get(at)
  match token.kind {
    :item => token.text
    :number if numbers.decimal_parts(token.text.cut('(').0) is not none => token.text
    :word if token.written == token.written.upper_ascii() => "{try numbers.roman_value(token.text)}"
    else => none
  }
}

// Only numbers can be joined as a range.
const number_joints: List<Text> = [
  ",", "and", "or", "nor", "and/or", ", and", ", or", ", nor", "to", "through", "-", "–",
]

pub fn after_joint(sentence: Sentence, at: Int) -> Int? { sentence.after_any(at, number_joints) }

const units: List<Text> = [
  "%", "per", "percent", "times", "million", "business", "working", "calendar", "hour", "day",
  "week", "month", "year",
]

pub fn is_amount(sentence: Sentence, at: Int) -> Bool {
  unit = sentence.at(at + 1)
  units.has(unit) or units.has(unit.trim_suffix("s")) or numbers.has_unit(sentence.at(at))
}

const most_caption_tokens = 12

// Skips a reminder of the clause's heading, as in "clause 9 (Liability)", and any other remark that
// has a verb or more of the citation after it.
pub fn after_caption(context: Context, sentence: Sentence, at: Int) -> Int {
  end = after_heading(context, sentence, at)
  further = after_remark(sentence, end) else return end
  if has_more(sentence, further) or names.is_in_another_document(sentence, further) {
    further
  } else {
    end
  }
}

// A remark says where a clause is, or is in brackets and neither cites nor excepts anything.
pub fn after_remark(sentence: Sentence, at: Int) -> Int? {
  if places.has(sentence.at(at)) { return at + 1 }
  if sentence.at(at) != "(" or sentence.after_any(at + 1, exceptions.excepting) is not none {
    return none
  }

  close = try exceptions.closing(sentence, at + 1)
  for inner in at + 1..close {
    word = sentence.at(inner)
    is_dotted = word.has('.') and word != "."
    if is_dotted
        or numbers.takes_number(word)
        or word is "this" | "provision"
        or cues.read(sentence, inner) is not none {
      return none
    }
  }

  close + 1
}

fn has_more(sentence: Sentence, at: Int) -> Bool {
  if sentence.at(at) is "of" | "(" or predicates.begins_verb(sentence, at) { return true }

  next = after_joint(sentence, at) else return false
  if sentence.kind_at(next) is not some(:number | :item) {
    return numbers.takes_number(sentence.at(next))
  }

  // In "clause 4 above, 2.5 units are due", the number after the comma is no part of a list.
  sentence.at(next - 1) != ","
    or after_joint(sentence, next + 1) is not none
    or places.has(sentence.at(next + 1))
    or sentence.at(next + 1) == "("
}

fn after_heading(context: Context, sentence: Sentence, at: Int) -> Int {
  if sentence.at(at) != "(" or not sentence.is_capitalized(at + 1) { return at }
  if read_bracket(context, sentence, at, []) is some(it) and not it.labels.is_empty() { return at }
  for end in at + 1..at + most_caption_tokens {
    if sentence.kind_at(end) == :number { return at }
    if sentence.at(end) == ")" { return end + 1 }
  }

  at
}
