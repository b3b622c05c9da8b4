// Reads the numbers in a citation, such as the "4 (Fees), 5 and 7 to 9" that follows "clauses".
import ./numbers
import ./sentences { Sentence }

// A number as it's written, and the word that joins it to the one before.
pub data Written { number: Text, joint: Text }

// Returns the numbers that follow `word`, which is "clause" or the like, and the position after
// them. If it's none, they stop where such a word comes again.
pub fn read_numbers(
  sentence: Sentence,
  at: Int,
  word: Str?,
  is_plural: Bool,
) -> (List<Written>, Int)? {
  var written: List<Written> = [Written { number: try number_at(sentence, at), joint: "" }]
  var end = after_caption(sentence, at + 1)
  while after_joint(sentence, end) is some(next) {
    joint = sentence.at(next - 1)
    is_repeated = word is not none and is_range(joint) and numbers.is_clause_word(sentence.at(next))
    position = if is_repeated { after_clause_word(sentence, next) } else { next }
    number = number_at(sentence, position) else break
    is_stray = if number.starts_with("(") {
      not written[written.size - 1].number.ends_with(")")
    } else {
      not is_repeated
        and (is_amount(sentence, next) or (joint == "," and not is_plural and not number.has('.')))
    }

    if is_stray { break }
    written.push(Written { number, joint })
    end = after_caption(sentence, position + 1)
  }

  (written, sentence.after_any(end, ["inclusive", "( inclusive )"]) else end)
}

// The word at `at` may be "cl." or "§§".
pub fn after_clause_word(sentence: Sentence, at: Int) -> Int { sentence.skip(at + 1, [".", "§"]) }

pub fn is_range(joint: Str) -> Bool { joint is "to" | "through" | "-" | "–" }

fn number_at(sentence: Sentence, at: Int) -> Text? {
  token = try sentence.tokens.get(at)
  match token.kind {
    :item => token.text
    :number if numbers.decimal_parts(token.text.cut('(').0) is not none => token.text
    :word if token.written == token.written.upper_ascii() => "{try numbers.roman_value(token.text)}"
    else => none
  }
}

const joints: List<Text> = [",", "and", "or", "and/or", ", and", ", or", "to", "through", "-", "–"]

pub fn after_joint(sentence: Sentence, at: Int) -> Int? { sentence.after_any(at, joints) }

const units: List<Text> = [
  "%", "per", "percent", "times", "million", "business", "working", "calendar", "hour", "day",
  "week", "month", "year",
]

pub fn is_amount(sentence: Sentence, at: Int) -> Bool {
  unit = sentence.at(at + 1)
  units.has(unit) or units.has(unit.trim_suffix("s"))
}

const most_caption_tokens = 12

// Skips a reminder of the clause's heading, as in "clause 9 (Liability)".
pub fn after_caption(sentence: Sentence, at: Int) -> Int {
  if sentence.at(at) != "(" or not sentence.is_capitalized(at + 1) { return at }
  for end in at + 1..at + most_caption_tokens {
    if sentence.kind_at(end) == :number { return at }
    if sentence.at(end) == ")" { return end + 1 }
  }

  at
}
