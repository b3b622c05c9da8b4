// Reads a sentence that names its subject, such as "clause 4 prevails over clause 5".
import ./citations
import ./contexts { Context }
import ./cues { Cue }
import ./guesses
import ./item_lists
import ./labels { Here }
import ./phrases { Phrase }
import ./predicates { auxiliaries }
import ./protections
import ./sentences { Sentence }
import ./winners { Winner }

pub fn read(here: Here, sentence: Sentence, from: Int, winner: Winner?) -> Phrase? {
  neither(here, sentence, from) else with_subject(here, sentence, from, winner)
}

fn with_subject(here: Here, sentence: Sentence, from: Int, winner: Winner?) -> Phrase? {
  subject = try predicates.subject_at(here, sentence, from)
  verb = sentence.skip(subject.end, auxiliaries)
  if sentence.after(verb, "not apply") is some(end) {
    cue = Cue { from: subject.end, end, force: :overrides }
    return disapplied(here, sentence, Phrase { from, end, cue, object: subject })
  }

  if not subject.is_general
      and protections.after_denied_verb(here, sentence, verb) is some(object) {
    cue = Cue { from: verb, end: verb + 2, force: :yields, doubt: :negated }
    return Phrase { from, end: object.end, subject, cue, object }
  }

  // "Clause 5 notwithstanding, …" is the usual phrase back to front.
  last = sentence.after(subject.end, "to the contrary") else subject.end
  if sentence.after(last, "notwithstanding ,") is not none {
    cue = Cue { from: last, end: last + 1, force: :overrides }
    won = winner?.subject_of(here, sentence, cue)
    return Phrase { from, end: cue.end, subject: won, cue, object: subject }
  }

  cue = try predicates.cue_of(here, sentence, subject.end)
  if item_lists.is_opened_by(here, sentence, cue) { return none }
  object = try predicates.object_of(here, sentence, cue)
  Phrase {
    from,
    end: object.end,
    subject: guesses.as_subject(sentence, from, subject),
    cue,
    object,
  }
}

// Reads "neither clause 4 nor clause 5 shall apply".
fn neither(here: Here, sentence: Sentence, from: Int) -> Phrase? {
  if sentence.at(from) != "neither" or not predicates.begins_statement(sentence, from) {
    return none
  }

  object = try citations.read_object(Context.before_cue(here), sentence, from + 1, role: :subject)
  modal = sentence.skip(object.end, ["shall", "will"])
  verb = predicates.after_aside(sentence, modal) else modal
  end = try sentence.after_any(verb, ["apply", "applies"])
  cue = Cue { from, end: from + 1, force: :overrides }
  disapplied(here, sentence, Phrase { from, end, cue, object })
}

// A clause that "does not apply" is overridden by this clause, or by the one that it doesn't apply
// to.
fn disapplied(here: Here, sentence: Sentence, take phrase: Phrase) -> Phrase? {
  if sentence.at(phrase.end) == "to"
      and citations.read_object(Context.after_cue(here), sentence, phrase.end + 1) is some(other)
      and (other.is_numbered or other.is_own) {
    return Phrase { ..phrase, end: other.end, subject: other }
  }

  if phrase.object.is_general { none } else { phrase }
}
