// The phrases that turn a reference into a priority.
import ../rules/priority { Force }
import ./citations { Citation }
import ./contexts { Context }
import ./labels { Here }
import ./predicates
import ./references { Doubt }
import ./sentences { Sentence }
import ./tiebreaks { conflict_words }

// These can make an exception instead, as in "subject to clause 4 (except under clause 4.2)".
pub const excepting_under: List<Text> = [
  "except under",
  "except in accordance with",
  "save under",
  "save in accordance with",
]

const yielding: List<Text> = excepting_under + [
  "subject to", "subject always to", "subject only to", "subject , however , to",
  "subject in all cases to", "subject in each case to", "subject at all times to",
  "subject to and in accordance with", "subordinate to", "except as", "save as", "other than as",
  "except to the extent", "save to the extent", "except where", "save where", "unless otherwise",
  "qualified by", "limited by", "overridden by", "superseded by",
]

const yielding_verbs: List<Text> = ["yield to", "yields to", "give way to", "gives way to"]

pub const overriding: List<Text> = [
  "notwithstanding", "despite", "in spite of", "regardless of", "irrespective of",
]

pub const overriding_verbs: List<Text> = ["override", "overrides", "supersede", "supersedes"]

// These override too when "over" follows them.
pub const prevailing: List<Text> = [
  "prevail", "prevails", "take precedence", "takes precedence", "have precedence", "has precedence",
  "take priority", "takes priority", "have priority", "has priority", "control", "controls",
  "govern", "governs",
]

// Lawyers disagree about whether these give priority, so they're read as mentions and flagged.
const saving: List<Text> = [
  "without prejudice to", "without limiting", "without limitation to", "without affecting",
  "not limit", "not affect", "not prejudice", "not restrict",
]

// The verbs of "nothing in this Agreement limits…". Without one, as in "nothing in this Agreement
// creates a partnership", the sentence says nothing about priority.
pub const limiting: List<Text> = [
  "limit", "limits", "limiting", "exclude", "excludes", "excluding", "restrict", "restricts",
  "affect", "affects", "prevent", "prevents", "prejudice", "prejudices", "override", "overrides",
  "relieve", "relieves", "reduce", "reduces", "derogate", "derogates",
]

pub data Cue { from: Int, end: Int, force: Force, doubt: Doubt? = none }

pub fn Cue.words_in(self, sentence: Sentence) -> Text {
  sentence.tokens[@from..@end].map(token => token.text).join(" ").replace(" ,", ",")
}

pub fn read(sentence: Sentence, at: Int) -> Cue? {
  if sentence.after_any(at, saving) is some(end) {
    return Cue { from: at, end, force: :mentions, doubt: :saving }
  }

  if sentence.at(at) is not "not" | "never" { return read_affirmed(sentence, at) }
  (try read_affirmed(sentence, sentence.skip(at + 1, ["be"]))).denied(at)
}

// What isn't subject to a clause applies despite it. What doesn't override one needn't yield.
pub fn Cue.denied(self, from: Int) -> Cue {
  force: Force = if @force == :yields { :overrides } else { :mentions }
  Cue { from, end: @end, force, doubt: :negated }
}

fn read_affirmed(sentence: Sentence, at: Int) -> Cue? {
  if (sentence.after_any(at, yielding) else sentence.after_any(at, yielding_verbs)) is some(end) {
    return Cue { from: at, end, force: :yields }
  }

  end = sentence.after_any(at, overriding)
    else sentence.after_any(at, overriding_verbs)
    else try sentence.after(try sentence.after_any(at, prevailing), "over")
  Cue { from: at, end, force: :overrides }
}

// Reads words of priority that have others among them, as in "subject, for refunds, to" and
// "prevails in the event of any conflict with".
pub fn read_interrupted(sentence: Sentence, at: Int) -> Cue? {
  if sentence.at(at) == "subject" {
    next = predicates.after_aside(sentence, at + 1) else (at + 1)
    if sentence.at(next) == "as" and provided_words.has(sentence.at(next + 1)) {
      return Cue { from: at, end: next + 1, force: :yields }
    }

    end = try sentence.after(try predicates.after_aside(sentence, at + 1), "to")
    return Cue { from: at, end, force: :yields }
  }

  verb_end = try sentence.after_any(at, prevailing)
  rest = predicates.after_aside(sentence, verb_end) else verb_end
  end = sentence.after(rest, "over") else try after_conflict_with(sentence, rest)
  Cue { from: at, end, force: :overrides }
}

// These follow "subject as", which otherwise is only "the same subject as".
const provided_words: List<Text> = [
  "provided", "stated", "specified", "mentioned", "set", "otherwise", "expressly",
]

// Reads the "unless" of "unless clause 4 provides otherwise".
pub fn read_unless(here: Here, sentence: Sentence, at: Int) -> Cue? {
  if sentence.at(at) != "unless" or providing_otherwise(here, sentence, at + 1) is none {
    return none
  }

  Cue { from: at, end: at + 1, force: :yields }
}

// Reads the rest of that.
pub fn providing_otherwise(here: Here, sentence: Sentence, at: Int) -> Citation? {
  cited = try citations.read_object(Context.after_cue(here), sentence, at, role: :subject)
  Citation { ..cited, end: try after_provides_otherwise(sentence, cited.end) }
}

const providing: List<Text> = [
  "provide", "provides", "state", "states", "say", "says", "specify", "specifies", "require",
  "requires", "permit", "permits", "allow", "allows",
]

pub fn after_provides_otherwise(sentence: Sentence, at: Int) -> Int? {
  verb = sentence.skip(at, ["shall", "expressly", "specifically", "otherwise"])
  if not providing.has(sentence.at(verb)) { return none }
  if sentence.find_any(at, verb, ["otherwise"]) is not none { return verb + 1 }
  sentence.after_any(verb + 1, ["otherwise", "to the contrary"])
}

const conflict_lead_ins: List<Text> = [
  "if", "where", "in", "the", "event", "case", "of", "to", "extent", "that", "any", "a", "an", "it",
  "they", "there", "is", "are", "or",
]

fn after_conflict_with(sentence: Sentence, at: Int) -> Int? {
  end = sentence.skip(at, conflict_lead_ins + conflict_words)
  if conflict_words.has(sentence.at(end - 1)) { sentence.after(end, "with") } else { none }
}

pub fn is_verb(sentence: Sentence, at: Int) -> Bool {
  sentence.after_any(at, yielding_verbs + overriding_verbs + prevailing) is not none
}
