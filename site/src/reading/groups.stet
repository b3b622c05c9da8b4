// Reads the words that name many clauses with no number, such as "the Schedules".
import json { Json }
import ./citations { Citation }
import ./contexts { Context }
import ./exceptions { excepting }
import ./names { after_contract }
import ./numbers
import ./outline { Outline }
import ./predicates
import ./sentences { Sentence }

pub table Group | plural: Str   | word: Str? {
  body          | "clauses"     | none
  schedules     | "Schedules"   | "Schedule"
  exhibits      | "Exhibits"    | "Exhibit"
  annexes       | "Annexes"     | "Annex"
  appendices    | "Appendices"  | "Appendix"
  attachments   | "Attachments" | "Attachment"
}

pub Group is Json

pub fn Group.title(self) -> Text { "the {@plural}" }

// The kind of schedule that a word in lower case names.
pub fn named_by(word: Str) -> Group? {
  singular = try numbers.schedule_word(word)
  Group.all.first_where(group => group.word == singular)
}

// Every label in a schedule begins with that schedule's.
pub fn group_of(label: Str) -> Group { named_by(label.cut(' ').0.lower_ascii()) else :body }

pub fn Group.labels(self, outline: Outline) -> List<Text> {
  outline.clauses.filter(it => it.depth == 0 and group_of(it.label) == self).map(it => it.label)
}

// After one of these, the words mean only some of the group.
const narrowing: List<Text> = [
  "that", "which", "listed", "named", "specified", "identified", "referred", "agreed", "relating",
  "dealing", "concerning", "about", "on", "set out", "'", "’",
]

// Steps over words such as "to this Agreement".
pub fn after_this_contract(sentence: Sentence, at: Int) -> Int? {
  place = sentence.after(at, "attached") else at
  if sentence.at(place) is "of" | "in" | "to" {
    after_contract(sentence, sentence.skip(place + 1, ["the"]))
  } else {
    sentence.after_any(place, ["hereto", "hereof", "herein"])
  }
}

// Returns where a group's name ends, given that its main word ends at `at`. It's none if the words
// go on to mean another document's, or only some of this one's.
pub fn after_group_name(sentence: Sentence, at: Int) -> Int? {
  end = after_this_contract(sentence, at) else at
  place = sentence.after(at, "attached") else at
  owner = sentence.skip(place + 1, ["the", "any", "each", "an", "a", "that", "such"])
  is_named = numbers.takes_number(sentence.at(owner))
    or (sentence.is_capitalized(owner) and not sentence.is_shouted(place))
  is_elsewhere = sentence.at(place) == "of" or (sentence.at(place) is "in" | "to" and is_named)
  if (end == at and is_elsewhere) or sentence.after_any(end, narrowing) is not none { return none }
  end
}

pub fn has_number(sentence: Sentence, word: Int) -> Bool {
  sentence.tokens.get(word + 1) is some(next)
    and (next.kind != :word or next.written == next.written.upper_ascii())
    and (next.kind == :item or numbers.is_schedule_number(next.written.cut('(').0.trim()))
}

// The group that a tier names by the word at `at`, as in "the clauses" or "any Schedule".
pub fn named_at(sentence: Sentence, at: Int) -> Group? {
  word = sentence.at(at)
  if has_number(sentence, at) or sentence.at(at + 1) == "[" { return none }
  if word is "clauses" | "body" { return :body }

  group = try named_by(word)
  is_any = sentence.at(at - 1) is "a" | "an" | "any" | "each" | "every"
    or sentence.after(at - 2, "any other") is not none
  is_longer_name = sentence.is_capitalized(at + 1) and not sentence.is_shouted(at + 1)
  if word == group.plural.lower_ascii() or (is_any and not is_longer_name) { group } else { none }
}

pub fn is_named_between(sentence: Sentence, from: Int, to: Int) -> Bool {
  for at in from..to {
    if named_at(sentence, at) is not none { return true }
  }

  false
}

// Reads "the Schedules" or "the other Schedules" as each of them. `at` may be past the "the".
pub fn read_schedules(context: Context, sentence: Sentence, at: Int) -> Citation? {
  word = sentence.after_any(at, ["the", "the other"]) else at
  start = try sentence.before_any(word, ["the", "the other", "and"])
  group = try named_by(sentence.at(word))
  if sentence.at(word) != group.plural.lower_ascii() or has_number(sentence, word) { return none }

  end = try after_group_name(sentence, word + 1)
  if not stands_alone(context, sentence, start, word, end) { return none }

  // If the contract has none, the word itself stands for the label that's missing.
  found = group.labels(context.here.outline)
  Citation {
    end,
    labels: if found.is_empty() { [group.plural] } else { found },
    is_numbered: true,
    is_group: true,
    is_others: sentence.at(word - 1) == "other",
  }
}

// In "subject to clause 4, the Schedules form part of it", they begin a new statement. And with a
// small letter, "the schedules published each week" are something else.
fn stands_alone(context: Context, sentence: Sentence, start: Int, word: Int, end: Int) -> Bool {
  may_be_subject = context.side == :before
  if not may_be_subject and sentence.at(start - 1) == "," and sentence.at(start) == "the" {
    return sentence.after_any(end, ["and", "or", ", and", ", or"]) is not none
  }

  is_joined =
    not may_be_subject and (sentence.at(start) == "and" or sentence.at(start - 1) is "and" | "or")
  is_ended = sentence.kind_at(end) != :word
    or sentence.at(end) is "and" | "or" | "the" | "it" | "each" | "either" | "neither"
    or sentence.after_any(end, excepting + ["to the contrary"]) is not none
  is_ended
    or (not is_joined and (sentence.is_capitalized(word) or predicates.begins_verb(sentence, end)))
}

expect numbers.schedule_words.all(word => named_by(word) is not none)
