// Reads a sentence such as "if clause 4 conflicts with clause 5, clause 5 prevails", where the
// clause that loses is named well before the verb.
import ./citations { Citation }
import ./cues
import ./labels { Here }
import ./sentences { Sentence }

// Its tokens run from `from` to `end`, and its verb begins at `verb`.
pub data Tiebreak { from: Int, verb: Int, end: Int, winner: Citation, loser: Citation }

pub const conflict_words: List<Text> = [
  "conflict", "conflicts", "inconsistent", "inconsistency", "inconsistencies", "discrepancy",
]

pub fn read(here: Here, sentence: Sentence) -> Tiebreak? {
  conflict = try sentence.tokens.find_where(token => conflict_words.has(token.text))
  var sides = Citation { end: 0 }, from = conflict, at = 0
  while at < sentence.tokens.size {
    cited = cited_at(here, sentence, at) else {
      at += 1
      continue
    }

    verb = sentence.skip(cited.end, ["shall", "will"])
    if at > conflict and sentence.after_any(verb, cues.prevailing) is some(end) {
      if sentence.at(end) == "over" { return none }

      // "In the event of conflict," names no side, and so means a conflict with anything.
      if from == conflict and sentence.at(conflict + 1) == "," { sides.is_everything = true }
      is_implied = from == conflict and sentence.at(conflict + 1) == "with"
      loser = try loser_of(here, sides, cited, is_implied)
      return Tiebreak { from, verb, end, winner: cited, loser }
    }

    // Words with a force of their own would be lost inside the tiebreak.
    if has_cue(sentence, from, at) { return none }
    if not has_cue(sentence, 0, at) or at > conflict {
      sides = citations.joined(sides, cited)
      from = min(from, at)
    }

    at = cited.end
  }

  none
}

fn cited_at(here: Here, sentence: Sentence, at: Int) -> Citation? {
  if sentence.at(at) is "any" | "all" | "other" | "anything" {
    return citations.read_object(here, sentence, at)
  }

  citations.read(here, sentence, at)
}

fn has_cue(sentence: Sentence, from: Int, to: Int) -> Bool {
  for at in from..to {
    if cues.read(sentence, at) is not none { return true }
  }

  false
}

// The loser is whichever side didn't win. In "if there's a conflict with clause 5", the other side
// is implied, and is the clause with the words.
fn loser_of(here: Here, sides: Citation, winner: Citation, is_implied: Bool) -> Citation? {
  labels = sides.labels.filter(label => not winner.labels.has(label))
  is_everything = sides.is_everything and not winner.is_everything
  if is_everything or not labels.is_empty() {
    return Citation { end: 0, labels, is_everything, exceptions: sides.exceptions }
  }

  if winner.is_everything or winner.is_own or not is_implied { return none }
  Citation { end: 0, labels: [here.label()], is_own: true }
}
