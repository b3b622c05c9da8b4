// The names by which a contract calls itself, such as "this Agreement" and "this DPA".
import ./cues
import ./general_words { is_set_word }
import ./numbers
import ./sentences { Sentence }

pub const contract_words: List<Text> = [
  "agreement", "contract", "deed", "lease", "licence", "license", "addendum", "terms", "conditions",
]

// Returns where the words end, if they name the whole contract.
pub fn after_contract(sentence: Sentence, at: Int) -> Int? {
  match sentence.at(at) {
    "herein" | "hereof" => at + 1
    "agreement" | "contract" if sentence.at(at - 1) == "the" and sentence.is_capitalized(at) =>
      at + 1
    "this" | "these" if contract_words.has(sentence.at(at + 1)) => at + 2
    "this" | "these" => after_name(sentence, at)
    else => none
  }
}

// `at` is the "this" or "these" before the name.
fn after_name(sentence: Sentence, at: Int) -> Int? {
  is_shouted = sentence.tokens[at].written is "THIS" | "THESE"
  var end = at + 1
  while is_in_name(sentence, end, is_shouted) {
    if begins_part(sentence, end) { return none }
    end += 1
    is_joined = sentence.at(end) is "of" | "and" and not is_part_word(sentence.at(end + 1))
    if is_joined and is_in_name(sentence, end + 1, is_shouted) { end += 1 }
  }

  words = sentence.tokens[at + 1..end].map(token => token.text)
  if contract_words.has(try words.last()) and not is_shouted { return end }
  if words.any(word => is_part_word(word)) { return none }
  if words.any(word => contract_words.has(word)) { return end }

  // "These Fees" aren't a contract, and nor is the subject of "THIS WARRANTY IS SUBJECT TO…".
  if sentence.at(at) == "these" or (is_shouted and sentence.at(at - 1) is not "in" | "of") {
    return none
  }

  end
}

// Where every word is in capitals, a name ends at the first word that means something else.
fn is_in_name(sentence: Sentence, at: Int, is_shouted: Bool) -> Bool {
  if not is_shouted { return sentence.is_capitalized(at) }

  word = sentence.at(at)
  is_taken = is_set_word(sentence, at)
    or cues.limiting.has(word)
    or cues.is_verb(sentence, at)
    or cues.after_provides_otherwise(sentence, at) is not none
    or cues.read(sentence, at) is not none
  sentence.is_capitalized(at) and (contract_words.has(word) or not is_taken)
}

const part_words: List<Text> = [
  "part", "subpart", "chapter", "division", "title", "provision", "sentence", "item", "recital",
  "preamble",
]

// "Schedule A Terms" and "Schedule of Conditions" are parts, unlike "Exhibit Space Agreement".
fn begins_part(sentence: Sentence, at: Int) -> Bool {
  next = sentence.tokens.get(at + 1) else return false
  is_part_word(sentence.at(at)) and (next.text == "of" or numbers.is_schedule_number(next.written))
}

fn is_part_word(word: Str) -> Bool { part_words.has(word) or numbers.takes_number(word) }

// Whether the words that follow a number, at `at`, put it in some other document.
pub fn is_in_another_document(sentence: Sentence, at: Int) -> Bool {
  if sentence.at(at) is "gdpr" | "thereof" { return true }
  if sentence.after_any(at, ["uk gdpr", "eu gdpr"]) is not none { return true }

  start = sentence.skip(at + 1, ["the", "that", "any", "each", "an", "a"])
  if sentence.after_any(at, ["of", "to the"]) is not none and names_statute(sentence, start) {
    return true
  }

  if sentence.after_any(at, ["of that", "of such"]) is some(next)
      and contract_words.has(sentence.at(next)) {
    return true
  }

  name = sentence.skip(start, ["such", "applicable", "relevant"])
  word = sentence.at(name)
  sentence.at(at) == "of"
    and sentence.is_capitalized(name)
    and word is not "this" | "these"
    and not contract_words.has(word)
    and not numbers.takes_number(word)
}

const most_statute_words = 6

// Whether a name such as "1996 Act" or "Contract Act" begins here.
fn names_statute(sentence: Sentence, from: Int) -> Bool {
  for at in from..from + most_statute_words {
    word = sentence.at(at)
    is_named = sentence.is_capitalized(at)
      and word is not "this" | "these"
      and not is_set_word(sentence, at)
      and not numbers.takes_number(word)
    if not is_named and not is_year(word) { return false }
    if word is "act" | "code" | "regulation" | "regulations" | "directive" { return true }
  }

  false
}

fn is_year(word: Str) -> Bool { word.size == 4 and word.parse_digits(10) is not none }

const document_words: List<Text> = contract_words
  + ["form", "order", "statement", "policy", "plan", "specification", "manual", "act", "code"]

// Defined terms that often follow "in the", and aren't documents.
const settings: List<Text> = ["territory", "term", "period", "area", "kingdom", "states", "union"]

// Returns where the words end, if they're "of" or "in" and the name of a document that may or may
// not be this contract. "This…" and "the Agreement" leave no doubt.
pub fn after_document(sentence: Sentence, at: Int) -> Int? {
  if sentence.at(at) is not "of" | "in" { return none }

  start = sentence.skip(at + 1, [
    "the", "that", "any", "each", "an", "a", "such", "applicable", "relevant",
  ])
  if sentence.at(start) is "this" | "these" or is_part_word(sentence.at(start)) { return none }

  is_shouted = sentence.is_shouted(at)
  var end = if start > at + 1 and contract_words.has(sentence.at(start)) {
    start + 1
  } else {
    start
  }

  while is_in_name(sentence, end, is_shouted) or is_year(sentence.at(end)) {
    end += 1
    if sentence.at(end) == "of" and is_in_name(sentence, end + 1, is_shouted) { end += 1 }
  }

  words = sentence.tokens[start..end].map(token => token.text)
  if words.is_empty() or (words == ["agreement"] and sentence.at(start - 1) == "the") {
    return none
  }

  if sentence.at(at) == "of" or words.any(word => document_words.has(word)) { return end }

  // "In" also leads to places, times and people, and capitals don't show which words are a name.
  is_name = start > at + 1
    and not is_shouted
    and not settings.has(words[words.size - 1])
    and sentence.at(end) is not "'" | "’"
  if is_name { end } else { none }
}

// Whether "this" and a name begin here that could mean the whole contract, or only a part of it.
pub fn is_unclear(sentence: Sentence, at: Int) -> Bool {
  word = sentence.at(at + 1)
  sentence.at(at) == "this"
    and (sentence.is_capitalized(at + 1) or contract_words.has(word))
    and word is not "agreement" | "contract"
    and not is_part_word(word)
}
