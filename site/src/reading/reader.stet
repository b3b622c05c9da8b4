// Finds the references in a contract, and takes a first view of what each means. It goes by set
// phrases, and a reading that's a guess carries a doubt, which puts it on the review list.
import ../rules/priority { Force, opposite }
import ./citations { Citation }
import ./cues { Cue }
import ./exceptions
import ./labels { Here }
import ./limiting
import ./list_ends { Role }
import ./outline { Outline }
import ./predicates { auxiliaries }
import ./references { Doubt, Reading, Reference }
import ./sentences { Sentence }
import ./tiebreaks { Tiebreak }

pub fn read(outline: Outline) -> List<Reference> {
  outline.paragraphs.flat_map(paragraph => {
    here = Here { outline, clause: paragraph.clause }
    sentences.split(outline.text, paragraph.extent)
      .flat_map(sentence => { Reader { here, sentence: sentence.plain() }.references() })
  })
}

type Reader { here: Here, sentence: Sentence }

// Words that have been read, up to the token `end`. They may turn out to refer to no clause, as
// with "this Agreement supersedes all other terms".
data Found { reference: Reference?, end: Int }

fn Reader.references(self) -> List<Reference> {
  tiebreak = tiebreaks.read(@here, @sentence)
  var found = List<Reference>(), at = 0
  while at < @sentence.tokens.size {
    next = @tiebreak_at(tiebreak, at) else @reference_at(at) else {
      at += 1
      continue
    }

    if next.reference is some(reference) { found.push(reference) }
    at = next.end
  }

  found.map(reference => @with_carve_outs(reference, found))
}

fn Reader.reference_at(self, at: Int) -> Found? {
  @nothing_in(at) else @statement(at) else @cued(at) else @mention(at)
}

fn Reader.tiebreak_at(self, tiebreak: Tiebreak?, at: Int) -> Found? {
  it = try tiebreak
  if at != it.from { return none }
  cue = Cue { from: it.verb, end: it.end, force: :overrides, doubt: :tiebreak }
  @found(at, it.end, it.winner, cue, it.loser)
}

// "Notwithstanding any other provision, but subject to clause 4" doesn't contradict itself. It
// makes an exception of clause 4, and so does "except for clause 4" elsewhere in the sentence.
fn Reader.with_carve_outs(self, reference: Reference, others: [Reference]) -> Reference {
  reading = reference.reading
  if reading.force == :mentions { return reference }

  var carved = copy reference
  for other in others {
    is_opposed =
      other.reading.force == opposite(reading.force) and other.reading.subjects == reading.subjects
    if not is_opposed and not exceptions.excepting.has(other.cue) { continue }
    for label in other.reading.targets {
      if not @sweeps_in(reference, label) or carved.reading.exceptions.has(label) { continue }
      carved.reading.exceptions.push(label)

      // In "…it may not end this other than under clause 4", the exception is to something else.
      if not is_opposed and other.phrase.from > reference.phrase.from {
        carved.doubt = reference.doubt else :exception
      }
    }
  }

  carved
}

// Whether a reference takes in this clause without naming it, as a part or the middle of a range.
fn Reader.sweeps_in(self, reference: Reference, label: Str) -> Bool {
  is_named = @sentence.tokens.any(token => {
    reference.phrase.covers(token.extent) and labels.is_written_as(label, token)
  })

  reference.reading.is_blanket or reference.reading.targets.any(outer => {
    @here.outline.is_part_of(label, outer) or (label == outer and not is_named)
  })
}

fn Reader.cue_at(self, at: Int) -> Cue? {
  cue = cues.read(@sentence, at) else try cues.read_interrupted(@sentence, at)
  predicates.as_meant(@sentence, cue)
}

fn Reader.object_of(self, cue: Cue) -> Citation? {
  object = citations.read_object(@here, @sentence, cue.end)
  if object is not none or @sentence.at(cue.end - 1) != "to" { return object }

  citations.read_object(@here, @sentence, try predicates.after_aside(@sentence, cue.end))
}

// Reads "subject to clause 9", whose subject is the clause that it's in.
fn Reader.cued(self, at: Int) -> Found? {
  cue = try @cue_at(at)
  object = @object_of(cue) else return @loosely_cued(at, cue)

  // A verb has a subject, and here that's something other than a clause, such as "the Order Form".
  var doubt = if cues.is_verb(@sentence, at) { some(Doubt.unnamed) } else { cue.doubt }
  if doubt is none and not object.is_outside and @follows_other_clause(at) {
    doubt = :nearby_clause
  }

  @found(at, object.end, @own(), Cue { ..cue, doubt }, object)
}

// Whether the words of priority at `cue` come after another clause's number and a verb, as in "its
// duties under clause 4 are subject to…". They may be about that clause.
fn Reader.follows_other_clause(self, cue: Int) -> Bool {
  var at = @sentence.tokens[..cue].find_last_where(token => token.text == ";") else 0
  while at < cue {
    cited = citations.read(@here, @sentence, at) else @bare_number(at) else Citation { end: at + 1 }
    is_subject =
      cited.is_numbered and cited.end < cue and predicates.begins_verb(@sentence, cited.end)
    if is_subject and cited.labels != [@here.label()] { return true }
    at = cited.end
  }

  false
}

fn Reader.bare_number(self, at: Int) -> Citation? {
  word = @sentence.at(at)
  if not word.has('.') or @here.outline.find(word) is none { return none }
  Citation { end: at + 1, labels: [word], is_numbered: true }
}

const most_loose_words = 10

// In "subject to approval under clause 9", it's the approval that comes first, and not the clause.
fn Reader.loosely_cued(self, from: Int, cue: Cue) -> Found? {
  for at in cue.end..cue.end + most_loose_words {
    if @sentence.at(at) is "," | ";" | ":" or cues.read(@sentence, at) is not none { return none }
    object = citations.read(@here, @sentence, at) else continue
    if not object.is_numbered { return none }
    doubted = Cue { ..cue, force: :mentions, doubt: cue.doubt else :loose_cue }
    return @found(from, object.end, @own(), doubted, object)
  }

  none
}

// Reads a citation that has no force, along with any "except for" that leads up to it.
fn Reader.mention(self, at: Int) -> Found? {
  excepting = @sentence.after_any(at, exceptions.excepting)
  object = if excepting is some(end) {
    try citations.read_object(@here, @sentence, end)
  } else {
    try citations.read(@here, @sentence, at)
  }

  if not object.is_numbered { return none }

  // "Its duties under clause 4 are subject to this clause" has no other reference to carry a doubt.
  next = @sentence.skip(object.end, auxiliaries)
  is_unread = @cued(next) is some(it) and it.reference is none and @follows_other_clause(next)
  doubt = if is_unread { some(Doubt.nearby_clause) } else { none }
  cue = Cue { from: at, end: excepting else at, force: :mentions, doubt }
  @found(at, object.end, @own(), cue, Citation { ..object, is_everything: false })
}

// Reads a sentence that names its subject, such as "clause 4 prevails over clause 5".
fn Reader.statement(self, at: Int) -> Found? {
  if @sentence.at(at - 1) is not "" | "," | ";" | ":" | "and" | "but" | "that" | "then" {
    return none
  }

  if @sentence.at(at) == "and" { return none }
  subject = try citations.read_object(@here, @sentence, at, role: @role_at(at))
  verb = @sentence.skip(subject.end, auxiliaries)
  if @sentence.after(verb, "not apply") is some(end) { return @disapplied(at, subject, end) }

  // "Clause 5 notwithstanding, …" is the usual phrase back to front.
  last = @sentence.after(subject.end, "to the contrary") else subject.end
  if @sentence.after(last, "notwithstanding ,") is not none {
    cue = Cue { from: last, end: last + 1, force: :overrides }
    return @found(at, cue.end, @own(), cue, subject)
  }

  // With no verb, as in "clause 4 subject to clause 5", the first number isn't the subject.
  start = try @cue_after_verb(subject.end)
  if start == subject.end and not cues.is_verb(@sentence, start) { return none }

  cue = try @cue_at(start)
  object = try @object_of(cue)
  @found(at, object.end, subject, cue, object)
}

// Finds the words of priority that the verb at `verb` leads up to.
fn Reader.cue_after_verb(self, verb: Int) -> Int? {
  for at in verb..verb + predicates.most_verb_tokens {
    cue = @cue_at(at) else continue
    is_its_own =
      predicates.verb_start(@sentence, at) == verb and predicates.is_complete(@sentence, verb, cue)
    return if is_its_own { some(at) } else { none }
  }

  none
}

// The role of a list where a statement could begin. "Under clause 4, …" isn't the subject of one.
fn Reader.role_at(self, at: Int) -> Role {
  if @sentence.at(at) is "in" | "under" | "for" | "by" | "on" | "to" | "of" | "contrary" {
    return :object
  }

  if @sentence.at(at - 1) is "," | "and" | "but" { :possible_subject } else { :subject }
}

// Reads "clause 9.1 does not apply", which is overridden by this clause, or by the one that it
// doesn't apply to.
fn Reader.disapplied(self, at: Int, subject: Citation, end: Int) -> Found? {
  cue = Cue { from: subject.end, end, force: :overrides }
  if @sentence.at(end) == "to" and citations.read_object(@here, @sentence, end + 1) is some(other) {
    if other.is_numbered or other.is_own { return @found(at, other.end, other, cue, subject) }
  }

  if subject.is_everything { return none }
  @found(at, end, @own(), cue, subject)
}

const negators: List<Text> = ["nothing", "no provision", "no other provision"]

// Reads "nothing in this Agreement limits…", which overrides what it names.
fn Reader.nothing_in(self, at: Int) -> Found? {
  start = try @sentence.after_any(at, negators)
  limited = try citations.read_object(@here, @sentence, start, role: :subject)
  verb = try limiting.verb_after(@sentence, limited.end)
  end = @sentence.skip(verb, cues.limiting + ["or", "from"])
  cue = Cue { from: at, end: @sentence.after(start, "in") else start, force: :overrides }

  // References can't overlap, so this one stops short of any that's on the way to its verb.
  early_end = if @has_reference(limited.end, verb) { some(limited.end) } else { none }
  if citations.read_object(@here, @sentence, end) is some(saved)
      and (saved.is_numbered or saved.is_own) {
    return @found(at, early_end else saved.end, saved, cue, limited)
  }

  // Here "this clause" can't mean just these words, so it means the whole of the clause they're in.
  is_this_clause = limited.is_own and not limited.is_numbered
  object = if is_this_clause {
    Citation { ..limited, labels: [@here.outermost()] }
  } else {
    limited
  }

  @found(at, early_end else end, @own(), cue, object)
}

// Whether a reference could begin at one of these tokens.
fn Reader.has_reference(self, from: Int, to: Int) -> Bool {
  for at in from..to {
    if @cued(at) is not none or @mention(at) is not none { return true }
  }

  false
}

fn Reader.own(self) -> Citation { Citation { end: 0, labels: [@here.label()], is_own: true } }

fn Reader.found(self, from: Int, end: Int, subject: Citation, cue: Cue, object: Citation) -> Found {
  reading = reading_of(@here, subject, cue.force, object) else return Found { reference: none, end }
  reference = Reference {
    clause: @here.clause,
    sentence: @sentence.whole(),
    phrase: @sentence.extent(from, end),
    cue: @sentence.tokens[cue.from..cue.end].map(token => token.text).join(" ").replace(" ,", ","),
    reading,
    doubt: doubt_of(subject, cue, object),
  }

  Found { reference, end }
}

fn doubt_of(subject: Citation, cue: Cue, object: Citation) -> Doubt? {
  if object.is_vague { return :foregoing }
  if cue.force == :mentions { return cue.doubt }
  if object.is_outside and not object.joints.is_empty() { return :all_outside }
  if object.is_cut_short { return :cut_short }
  if subject.has_loose_exception or object.has_loose_exception { return :exception }
  cue.doubt
}

// "Clause 4 is subject to this clause" is turned around, so that the clause with the words is the
// subject wherever it can be. The whole contract is never the subject.
fn reading_of(here: Here, subject: Citation, force: Force, object: Citation) -> Reading? {
  if subject.is_outside or (subject.is_everything and object.labels.is_empty()) { return none }

  // "Except as set out in this clause" ranks nothing. But "clause 5 is subject to this clause" was
  // meant to, so if that turns out to be clause 5 it's kept, for the review list to show.
  is_same = object.is_own and subject.labels == object.labels and not subject.is_everything
  if is_same and subject.is_own { return none }

  is_turned = subject.is_everything or (object.is_own and not subject.is_own)
  own = if is_turned { object } else { subject }
  other = if is_turned { subject } else { object }
  subjects =
    own.labels.filter(label => not own.exceptions.any(outer => here.outline.is_in(label, outer)))

  // A reading's exceptions apply to both sides, so the subject's mustn't be taken from the targets.
  own_exceptions = own.exceptions.filter(label => not other.labels.has(label))
  Reading {
    subjects,
    force: if other.is_outside { :mentions } else if is_turned { opposite(force) } else { force },
    targets: other.labels,
    is_blanket: other.is_everything,
    exceptions: citations.merged(other.exceptions, own_exceptions),
  }
}
