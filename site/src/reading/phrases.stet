// A phrase is words that have been read, such as "clause 4 is subject to clause 5". This makes a
// reference of one, whichever way it was found.
import ../rules/priority { Force, opposite }
import ./citations { Citation }
import ./cues { Cue }
import ./guesses
import ./labels { Here }
import ./references { Doubt, Reading, Reference }
import ./sentences { Sentence }

// Its tokens run from `from` to `end`. With no subject, it speaks for the clause that it's in.
pub data Phrase { from: Int, end: Int, subject: Citation? = none, cue: Cue, object: Citation }

// It may turn out to refer to no clause, as "this Agreement supersedes all other terms" does.
pub fn Phrase.reference(self, here: Here, paragraph: Int, sentence: Sentence) -> Reference? {
  if @subject is not some(subject) {
    return @between(here, sentence, own(here, paragraph, sentence, @from), @object)
  }

  // Another document's clause can't be a subject, but a guess that it's one still has to be listed.
  if subject.is_outside and subject.guess is not none {
    return @between(here, sentence, own(here, paragraph, sentence, @from), subject)
  }

  @between(here, sentence, subject, @object)
}

fn Phrase.between(
  self,
  here: Here,
  sentence: Sentence,
  subject: Citation,
  object: Citation,
) -> Reference? {
  reading = try reading_of(here, subject, @cue.force, object)
  doubt = guesses.doubt_of(subject, @cue, object)
  Reference {
    clause: here.clause,
    sentence: sentence.whole(),
    phrase: sentence.extent(@from, @end),
    cue: @cue.words_in(sentence),
    reading,
    doubt,
    // One whose reading is in doubt for some other reason isn't counted. That's a known limit.
    is_handed_over: subject.handover is some(it) and doubt == it.doubt,
  }
}

// The clause that has the words, as the subject of those that begin at `at`.
pub fn own(here: Here, paragraph: Int, sentence: Sentence, at: Int) -> Citation {
  follows_list = guesses.follows_list(here, sentence, paragraph, at)
  guess = if follows_list { some(Doubt.after_list) } else { none }
  Citation { end: 0, labels: [here.label()], is_own: true, guess }
}

// "Clause 4 is subject to this clause" is turned around, so that the clause with the words is the
// subject wherever it can be. The whole contract is never the subject.
fn reading_of(here: Here, subject: Citation, force: Force, object: Citation) -> Reading? {
  if subject.is_outside or (subject.is_general and object.labels.is_empty()) { return none }

  // "Except as set out in this clause" ranks nothing. But "clause 5 is subject to this clause" was
  // meant to, so if that turns out to be clause 5 it's kept, for the review list to show.
  is_same = object.is_own and subject.labels == object.labels and not subject.is_general
  if is_same and subject.is_own {
    // The rest of a top-level clause can't be ranked against it, though it's a reading to check.
    if object.guess != :rest_of_clause { return none }
    return Reading { subjects: subject.labels, force: :mentions, targets: object.labels }
  }

  is_turned = subject.is_general or (object.is_own and not subject.is_own)
  own = if is_turned { object } else { subject }
  other = if is_turned { subject } else { object }
  subjects = own.labels.filter(label => {
    is_opposite =
      other.labels.any(it => it == label or (own.is_others and here.outline.is_in(it, label)))
    not (own.is_group and is_opposite)
      and not own.exceptions.any(outer => here.outline.is_in(label, outer))
  })

  // A reading's exceptions apply to both sides, so the subject's mustn't be taken from the targets.
  own_exceptions = own.exceptions.filter(label => not other.labels.has(label))

  // General wording names its examples, and a mention mentions them. No other link ranks them.
  examples = if other.is_general or force == :mentions {
    other.examples.filter(label => not subjects.any(outer => here.outline.is_in(label, outer)))
  } else {
    []
  }

  targets = citations.merged(other.labels, examples).filter(label => {
    not other.is_others or not subjects.any(inner => here.outline.is_in(inner, label))
  })

  Reading {
    subjects,
    force: if other.is_outside { :mentions } else if is_turned { opposite(force) } else { force },
    targets,
    is_blanket: other.is_general,
    exceptions: citations.merged(other.exceptions, own_exceptions),
  }
}
