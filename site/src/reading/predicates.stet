// Reads the verb that leads up to words of priority, such as the "shall not in any way be" before
// "limited by". It says whether they're denied. Their subject comes just before it, and their
// object just after them.
import ./citations { Citation }
import ./contexts { Context, ExceptUnder }
import ./cues { Cue }
import ./labels { Here }
import ./list_ends { Role, verbs }
import ./number_lists
import ./numbers
import ./sentences { Sentence }

pub const auxiliaries: List<Text> = [
  "is", "are", "shall", "will", "be", "does", "do", "applies", "apply", "always", "expressly",
  "each", "both", "remain", "remains",
]

const linking_verbs: List<Text> = [
  "is", "are", "isn", "aren", "be", "remain", "remains", "have effect", "has effect", "take effect",
  "takes effect",
]

const main_verbs: List<Text> = linking_verbs + ["apply", "applies", "survive", "survives"]

const denials: List<Text> = [
  "not", "never", "cannot", "neither", "' t", "’ t", "no longer", "in no way", "in no event",
]

pub const adverbs: List<Text> = [
  "also", "always", "however", "therefore", "further", "hereby", "at all times", "at any time",
  "in all cases", "in each case", "in all respects", "in any way", "in any event",
]

const verb_words: List<Text> = auxiliaries + main_verbs + denials + adverbs + [
  "must", "may", "can", "doesn", "won", "deemed", "deemed to", "read", "construed", "interpreted",
  "continue to", "continues to", "otherwise", "itself",
]

// Skips an adverb, or a few words between commas or brackets that cite nothing.
pub fn after_aside(sentence: Sentence, at: Int) -> Int? {
  if sentence.at(at) == "(" { return number_lists.after_remark(sentence, at) }

  end = sentence.after_any(at, adverbs) else try sentence.after_commas(at)
  if sentence.tokens[at..end].any(token => numbers.takes_number(token.text)) { none } else { end }
}

pub fn begins_verb(sentence: Sentence, at: Int) -> Bool {
  verbs.has(sentence.at(at)) or sentence.at(at) is "must" | "may" or cues.is_verb(sentence, at)
}

pub const most_verb_tokens = 20

// Returns where the verb before the words at `cue` begins, which is `cue` if there's none.
pub fn verb_start(sentence: Sentence, cue: Int) -> Int {
  var start = cue, at = cue
  while at > cue - most_verb_tokens {
    if sentence.before_any(at, verb_words) is some(from) {
      (start, at) = (from, from)
    } else {
      at = before_interruption(sentence, at) else break
    }
  }

  start
}

// Steps back over another verb, as in "be reduced or limited by", or over words between commas.
fn before_interruption(sentence: Sentence, at: Int) -> Int? {
  if sentence.at(at - 1) is not "or" | "nor" { return sentence.before_commas(at) }

  var start = if sentence.at(at - 2) is "to" | "by" { at - 3 } else { at - 2 }
  while sentence.at(start - 1) == "," and sentence.at(start - 2).ends_with("ed") { start -= 2 }
  start
}

// Whether the verb at `verb` is whole by the end of the cue. "Shall, on notice, subject to" isn't.
fn is_complete(sentence: Sentence, verb: Int, cue: Cue) -> Bool {
  if cue.doubt == :saving { return true }

  for at in verb..cue.end {
    if cues.is_verb(sentence, at) or sentence.after_any(at, main_verbs) is not none { return true }
  }

  false
}

// Returns the cue as the sentence means it, which may be to deny it.
pub fn as_meant(sentence: Sentence, cue: Cue) -> Cue {
  if cue.doubt is none and denial_of(sentence, cue) is some(at) { cue.denied(at) } else { cue }
}

fn denial_of(sentence: Sentence, cue: Cue) -> Int? {
  start = verb_start(sentence, cue.from)
  is_adjective =
    sentence.at(cue.from) is "subject" | "subordinate" or sentence.at(cue.end - 1) == "by"
  is_linked = is_adjective and sentence.find_any(start, cue.from, linking_verbs) is not none
  if not is_linked and not cues.is_verb(sentence, cue.from) { return none }

  // "Whether paid or not" denies nothing.
  from = if sentence.at(start - 1) == "or" and sentence.at(start) == "not" {
    start + 1
  } else {
    start
  }

  sentence.find_any(from, cue.from, denials) else denied_subject(sentence, start)
}

const denying_subjects: List<Text> = ["no", "none", "nothing", "neither", "in no", "under no"]

const statement_breaks: List<Text> = [
  "", ",", ";", ":", "and", "but", "that", "which", "if", "unless", "where",
]

// Finds the "no" of "no claim is…", or of "in no event shall a claim be…".
fn denied_subject(sentence: Sentence, verb: Int) -> Int? {
  for at in reverse 0..verb {
    is_first = statement_breaks.has(sentence.at(at - 1))
    if is_first and sentence.after_any(at, denying_subjects) is not none { return at }
    if statement_breaks.has(sentence.at(at)) { return none }
    if begins_verb(sentence, at) and sentence.at(at - 3) is not "in" | "under" { return none }
  }

  none
}

pub fn begins_statement(sentence: Sentence, at: Int) -> Bool {
  sentence.at(at - 1) is "" | "," | ";" | ":" | "and" | "but" | "that" | "then"
}

// Reads the clauses that a statement could begin with here.
pub fn subject_at(here: Here, sentence: Sentence, at: Int) -> Citation? {
  if not begins_statement(sentence, at) or sentence.at(at) == "and" { return none }
  citations.read_object(Context.before_cue(here), sentence, at, role: role_at(sentence, at))
}

// The role of a list where a statement could begin. "Under clause 4, …" isn't the subject of one.
fn role_at(sentence: Sentence, at: Int) -> Role {
  if sentence.at(at) is "in" | "under" | "for" | "by" | "on" | "to" | "of" | "contrary" {
    return :object
  }

  if sentence.at(at - 1) is "," | "and" | "but" { :possible_subject } else { :subject }
}

pub fn cue_at(here: Here, sentence: Sentence, at: Int) -> Cue? {
  cue = cues.read(sentence, at)
    else cues.read_interrupted(sentence, at)
    else try cues.read_unless(here, sentence, at)
  as_meant(sentence, cue)
}

// Reads the words of priority whose subject ends at `end`.
pub fn cue_of(here: Here, sentence: Sentence, end: Int) -> Cue? {
  // With no verb, as in "clause 4 subject to clause 5", the first number isn't the subject.
  start = try cue_after_verb(here, sentence, end)
  if start == end and not cues.is_verb(sentence, start) { return none }
  cue_at(here, sentence, start)
}

// Finds the words of priority that the verb at `verb` leads up to.
pub fn cue_after_verb(here: Here, sentence: Sentence, verb: Int) -> Int? {
  for at in verb..verb + most_verb_tokens {
    cue = cue_at(here, sentence, at) else continue
    is_its_own = verb_start(sentence, at) == verb and is_complete(sentence, verb, cue)
    return if is_its_own { some(at) } else { none }
  }

  none
}

// Reads what the words of priority refer to.
pub fn object_of(here: Here, sentence: Sentence, cue: Cue) -> Citation? {
  if sentence.at(cue.end - 1) == "unless" {
    return cues.providing_otherwise(here, sentence, cue.end)
  }

  except_under: ExceptUnder = if cue.force == :yields { :may_except } else { :yields }
  context = Context { ..Context.after_cue(here), except_under }
  object = citations.read_object(context, sentence, cue.end)
  if object is not none or sentence.at(cue.end - 1) != "to" { return object }

  citations.read_object(context, sentence, try after_aside(sentence, cue.end))
}
