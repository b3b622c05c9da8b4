// Reads a sentence such as "if clause 4 conflicts with clause 5, clause 5 prevails", where the
// clause that loses is named well before the verb.
import ./citations { Citation }
import ./contexts { Context }
import ./cues { Cue }
import ./labels { Here }
import ./numbers
import ./phrases { Phrase }
import ./predicates
import ./sentences { Sentence }
import ./winners { Winner }

// The winner's tokens are those of the whole tiebreak, and it may be only "the latter".
pub data Tiebreak {
  winner: Winner,
  loser: Citation,
  // "In the event of conflict" names no side, and so means a conflict with anything.
  is_sideless: Bool = false,
}

pub fn Tiebreak.phrase(self) -> Phrase {
  subject = Citation { ..@winner.cited, handover: :tiebreak }
  cue = Cue { from: @winner.verb, end: @winner.end, force: :overrides, doubt: :tiebreak }
  Phrase { from: @winner.from, end: @winner.end, subject, cue, object: @loser }
}

pub const conflict_words: List<Text> = [
  "conflict", "conflicts", "inconsistent", "inconsistency", "inconsistencies", "discrepancy",
]

pub fn read(here: Here, sentence: Sentence) -> Tiebreak? {
  conflict = try sentence.tokens.find_where(token => conflict_words.has(token.text))
  tiebreak = try around(Context.before_cue(here), sentence, conflict)

  // Only an order of precedence sets "this Agreement" against its schedules.
  winner = tiebreak.winner
  if winner.cited.is_general or is_settled(sentence, conflict, winner.verb) {
    around(Context(here), sentence, conflict)
  } else {
    tiebreak
  }
}

// Whether the conflict has had a winner before `verb`, as in "…the clauses prevail, save that…".
fn is_settled(sentence: Sentence, conflict: Int, verb: Int) -> Bool {
  sentence.find_any(conflict, verb, cues.prevailing) is not none
}

fn around(context: Context, sentence: Sentence, conflict: Int) -> Tiebreak? {
  after_conflict(context, sentence, conflict) else before_conflict(context, sentence, conflict)
}

// Reads one whose winner comes last.
fn after_conflict(context: Context, sentence: Sentence, conflict: Int) -> Tiebreak? {
  var sides = Citation { end: 0 }, starts = List<Int>(), from = conflict, at = 0
  while at < sentence.tokens.size {
    pointed = if at > conflict { pointed_at(context, sentence, at, starts, conflict) } else { none }
    cited = pointed else cited_at(context, sentence, at) else {
      at += 1
      continue
    }

    if at > conflict and winners.prevailing_after(sentence, cited.end) is some((verb, verb_end)) {
      end = sentence.after_any(verb_end, ["over the former", "over the latter"]) else verb_end
      if sentence.at(end) == "over" {
        // A winner that's named is the subject of a statement, which is read in the usual way.
        loser = try citations.read_object(Context.after_cue(context.here), sentence, end + 1)
        return Tiebreak { winner: Winner { from, verb, end: loser.end, cited: try pointed }, loser }
      }

      is_sideless = from == conflict and names_no_side(sentence, conflict, at)
      if is_sideless { sides.is_general = true }
      is_implied = from == conflict
        and sentence.at(conflict + 1) == "with"
        and not is_settled(sentence, conflict, verb)
      loser = try loser_of(context.here, sides, cited, is_implied)
      return Tiebreak { winner: Winner { from, verb, end, cited }, loser, is_sideless }
    }

    // Words with a force of their own would be lost inside the tiebreak.
    if has_cue(context.here, sentence, from, at) { return none }
    is_side = at > conflict or sentence.before_any(at, [", if", ", where"]) is not none
    if is_side or not has_cue(context.here, sentence, 0, at) {
      sides = citations.joined(sides, cited)
      if pointed is none { starts.push(at) }
      from = min(from, at)
    }

    at = cited.end
  }

  none
}

// Reads "clause 5 prevails in the event of any conflict".
fn before_conflict(context: Context, sentence: Sentence, conflict: Int) -> Tiebreak? {
  won = try winners.read(context.here, sentence)

  // "Prevails in any conflict with clause 4" is read as "prevails over" is.
  if conflict < won.from or predicates.cue_at(context.here, sentence, won.verb) is not none {
    return none
  }

  opener = try sentence.find_any(won.cited.end, conflict, ["if", "in", "where", "to the extent"])
  if sentence.find_any(won.end, conflict, [";", "but", "no"]) is not none { return none }

  var sides = Citation { end: won.end }, at = opener
  while at < sentence.tokens.size and not has_cue(context.here, sentence, at, at + 1) {
    if at > conflict and sentence.at(at) is "," | ";" { break }
    cited = cited_at(context, sentence, at)
    if cited is some(it) { sides = citations.joined(sides, it) }
    at = cited?.end else (at + 1)
  }

  is_sideless = sides.end == won.end
    and sentence.at(conflict - 1) is "a" | "an" | "any" | "of" | "it" | "they"
    and names_no_side(sentence, conflict, sentence.tokens.size)
  if is_sideless { sides.is_general = true }

  end = max(won.end, sides.end)
  if has_cue(context.here, sentence, won.from, end) { return none }
  loser = try loser_of(context.here, sides, won.cited, false)
  Tiebreak { winner: Winner { ..won, end }, loser, is_sideless }
}

const conflict_fillers: List<Text> = conflict_words + ["or", "and", "ambiguity", "arises"]

// Whether nothing such as "with" or "between" follows the conflict, before the token `end`.
fn names_no_side(sentence: Sentence, conflict: Int, end: Int) -> Bool {
  var next = sentence.skip(conflict, conflict_fillers)
  while sentence.at(next) == ","
      and conflict_fillers.has(sentence.at(next + 1))
      and sentence.at(next + 1) != "and" {
    next = sentence.skip(next + 1, conflict_fillers)
  }

  next == end or sentence.at(next) is "," | ";" | "." | "then"
}

fn cited_at(context: Context, sentence: Sentence, at: Int) -> Citation? {
  if sentence.at(at) is "any" | "all" | "other" | "anything" {
    return citations.read_object(context, sentence, at)
  }

  citations.read(context, sentence, at)
}

// Reads "the former" or "the latter" as one of the last two sides, which begin at `starts`.
fn pointed_at(
  context: Context,
  sentence: Sentence,
  at: Int,
  starts: [Int],
  conflict: Int,
) -> Citation? {
  after = try sentence.after_any(at, ["the former", "the latter"])
  start = try starts.last()
  last = try cited_at(context, sentence, start)

  // Both sides may have been read as one list, as in "if clauses 4 and 5 conflict".
  is_pair = sentence.at(last.end) != "and"
    and sentence.at(conflict + 1) != "with"
    and (starts.size == 1 or sentence.at(start - 1) == "between")
  (former, latter): (Citation?, Citation) = if is_pair
      and halves(context, sentence, start, last) is some((first, second)) {
    (some(first), second)
  } else if starts.size > 1 {
    (cited_at(context, sentence, starts[starts.size - 2]), last)
  } else {
    (none, last)
  }

  side = if sentence.at(at + 1) == "former" { try former } else { latter }
  Citation {
    ..side,
    end: if numbers.is_clause_word(sentence.at(after)) { after + 1 } else { after },
  }
}

fn halves(
  context: Context,
  sentence: Sentence,
  start: Int,
  both: Citation,
) -> (Citation, Citation)? {
  joint = start + try sentence.tokens[start..both.end].find_last_where(token => token.text == "and")
  first = try cited_at(context, sentence.before(joint), start)
  second = citations.read_object(context, sentence.before(both.end), joint + 1)
    else Citation { ..both, labels: both.labels.filter(label => not first.labels.has(label)) }
  (first, second)
}

fn has_cue(here: Here, sentence: Sentence, from: Int, to: Int) -> Bool {
  for at in from..to {
    if (cues.read(sentence, at) else cues.read_unless(here, sentence, at)) is not none {
      return true
    }
  }

  false
}

// The loser is whichever side didn't win. In "if there's a conflict with clause 5", the other side
// is implied, and is the clause with the words.
fn loser_of(here: Here, sides: Citation, winner: Citation, is_implied: Bool) -> Citation? {
  labels = sides.labels.filter(label => not winner.labels.has(label))
  is_general = sides.is_general and not winner.is_general
  if is_general or not labels.is_empty() {
    return Citation {
      end: 0,
      labels,
      is_general,
      exceptions: sides.exceptions,
      examples: sides.examples,
    }
  }

  if winner.is_general or winner.is_own or not is_implied { return none }
  Citation { end: 0, labels: [here.label()], is_own: true }
}
