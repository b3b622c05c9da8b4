// Works out why a reading is a guess, which puts it among the readings to check.
import ./citations { Citation }
import ./contexts { Context }
import ./cues { Cue }
import ./labels { Here }
import ./names
import ./predicates
import ./references { Doubt }
import ./sentences { Sentence }

// Gives the first reason that there is.
pub fn doubt_of(subject: Citation, cue: Cue, object: Citation) -> Doubt? {
  if object.is_vague { return :foregoing }
  if subject.guess == :unplaced or object.guess == :unplaced { return :unplaced }
  if cue.force == :mentions { return cue.doubt }
  if object.is_outside and not object.joints.is_empty() { return :all_outside }
  if object.is_cut_short { return :cut_short }
  if subject.has_loose_exception or object.has_loose_exception { return :exception }
  cue.doubt else object.guess else if object.is_outside { none } else { subject.guess }
}

// The same for what a tier of an order names, which begins at `at`.
pub fn doubt_of_tier(sentence: Sentence, at: Int, named: Citation) -> Doubt? {
  if named.is_cut_short { return :cut_short }
  if named.has_loose_exception { return :exception }
  if names.is_unclear(sentence, at) { some(:tier_name) } else { named.guess }
}

// Why the words of priority at `at` may not be about the clause that they're in.
pub fn doubt_without_subject(
  here: Here,
  sentence: Sentence,
  at: Int,
  cue: Cue,
  is_outside: Bool,
) -> Doubt? {
  // A verb has a subject, and here that's something other than a clause, such as "the Order Form".
  if cues.is_verb(sentence, at) { return :unnamed }
  if cue.doubt is none and not is_outside and follows_other_clause(here, sentence, at) {
    return :nearby_clause
  }

  if cue.doubt is none and not is_outside and follows_unclear_name(sentence, at) {
    return :this_name
  }

  cue.doubt
}

// Whether the words of priority at `cue` come after another clause's number and a verb, as in "its
// duties under clause 4 are subject to…". They may be about that clause.
pub fn follows_other_clause(here: Here, sentence: Sentence, cue: Int) -> Bool {
  var at = sentence.tokens[..cue].find_last_where(token => token.text == ";") else 0
  while at < cue {
    cited = citations.read(Context.before_cue(here), sentence, at)
      else bare_number(here, sentence, at)
      else Citation { end: at + 1 }
    is_subject =
      cited.is_numbered and cited.end < cue and predicates.begins_verb(sentence, cited.end)
    if is_subject and cited.labels != [here.label()] { return true }
    at = cited.end
  }

  false
}

fn bare_number(here: Here, sentence: Sentence, at: Int) -> Citation? {
  word = sentence.at(at)
  if not word.has('.') or sentence.kind_at(at) != :number { return none }

  labels = here.labels_of_number(word, "")
  if here.outline.has(labels[0]) {
    Citation { end: at + 1, labels, is_numbered: true }
  } else {
    none
  }
}

// "This Warranty" is read as the whole contract, which as a subject is a guess.
pub fn as_subject(sentence: Sentence, from: Int, take subject: Citation) -> Citation {
  for at in from..subject.end {
    if names.is_unclear(sentence, at) { subject.guess = subject.guess else :this_name }
  }

  subject
}

// Whether the verb before `cue` has a subject such as "THIS WARRANTY", that wasn't read as one.
fn follows_unclear_name(sentence: Sentence, cue: Int) -> Bool {
  verb = predicates.verb_start(sentence, cue)
  var at = verb - 1
  while sentence.is_capitalized(at) and sentence.at(at) != "this" { at -= 1 }
  verb < cue and at + 1 < verb and names.is_unclear(sentence, at)
}

const connectives: List<Text> = ["and", "but", "all", "always", "in each case", ","]

// Whether the words begin a line that follows a list's last item, and were taken as part of that.
// They're in the paragraph at `index`.
pub fn follows_list(here: Here, sentence: Sentence, index: Int, at: Int) -> Bool {
  outline = here.outline
  var start = at
  while not outline.begins_line(sentence.tokens[start].extent) {
    start = sentence.before_any(start, connectives) else return false
  }

  paragraph = outline.paragraphs[index]
  is_opening = paragraph.is_first and paragraph.extent.from == sentence.tokens[start].extent.from
  not is_opening and outline.ends_list(index)
}
