// Decides how much of a run of citations is one list. In "subject to clause 4, clause 5 applies",
// the comma ends the list, and what follows it is the subject of a verb.
import ./sentences { Sentence }

// The part that a list plays in its sentence.
pub type Role =
  | mention
  // It follows words such as "subject to", so it can't be the subject of a verb.
  | object
  // Nothing comes before it that it could belong to.
  | subject
  | possible_subject

// A comma or a word that has a fresh "clause" after it, so that the list could end there.
pub data Joint { at: Int, has_comma: Bool, has_word: Bool }

pub fn joint_at(sentence: Sentence, at: Int) -> Joint {
  has_comma = sentence.at(at) == ","
  word = sentence.at(if has_comma { at + 1 } else { at })
  Joint { at, has_comma, has_word: word is "and" | "or" | "and/or" | "nor" }
}

pub const verbs: List<Text> = [
  "shall", "will", "is", "are", "does", "do", "applies", "apply", "prevails", "prevail",
  "overrides", "takes",
]

// Returns where the list ends, if that's short of `end`.
pub fn early_end(sentence: Sentence, joints: [Joint], end: Int, role: Role) -> Int? {
  if joints.is_empty() or role == :subject { return none }

  var kept = joints.size
  if verbs.has(sentence.at(end)) { kept = joints_before_subject(sentence, joints, end, role) }

  // What follows a comma is only kept once an "and" or an "or" has come, or a pause.
  while kept > 0 and not joints[kept - 1].has_word {
    after = sentence.at(joints.get(kept)?.at else end)
    if after is "," | "." | ")" | "" | ";" | ":" { break }
    kept -= 1
  }

  joints.get(kept)?.at
}

// A verb follows the citations at `end`. Its subject is all of them, or else just the last few.
fn joints_before_subject(sentence: Sentence, joints: [Joint], end: Int, role: Role) -> Int {
  last = joints.size - 1
  if not joints[last].has_word { return last }

  // A comma after "1 and 2" starts afresh, and so does the one in "1, and 2".
  for index in reverse 1..joints.size {
    if joints[index].has_comma and joints[index - 1].has_word { return index }
  }

  if joints[0].has_comma and joints[0].has_word { return 0 }
  first_comma = joints.find_where(joint => joint.has_comma)
  if role == :object { return first_comma else last }
  if joints[last].has_comma and follows_verb(sentence, joints[0].at) { return last }
  if first_comma is some(index) and ends_opening(sentence, joints[index].at, end) { return index }
  joints.size
}

// In "It shall obey clause 1, clause 2, and clause 3 shall not apply", the list has a verb already.
fn follows_verb(sentence: Sentence, at: Int) -> Bool {
  latest =
    sentence.tokens[..at].last_where(token => token.text is "," | "that" or verbs.has(token.text))
  latest is some(token) and verbs.has(token.text)
}

const openers: List<Text> = [
  "if", "where", "when", "unless", "except", "save", "for", "in", "under", "on", "upon", "to", "as",
]

// In "If it breaches clause 1, clause 2 and clause 3 shall not apply", a comma has to end the
// opening words. It's this one, unless they go on past the verb, as in "If 1, 2 or 3 applies, …".
fn ends_opening(sentence: Sentence, comma: Int, verb: Int) -> Bool {
  openers.has(sentence.at(0))
    and sentence.tokens[..comma].all(token => token.text != ",")
    and (sentence.at(verb) is "shall" | "will"
      or sentence.tokens[verb..].all(token => token.text != ","))
}
