// Reads the two sides of "if the clauses conflict with Schedule 1, Schedule 1 prevails".
import ./citations
import ./cues { Cue }
import ./groups
import ./labels { Here }
import ./numbers
import ./order_sentences { Pair, Side, side_at }
import ./outline { Outline }
import ./predicates
import ./sentences { Sentence }
import ./tier_names { Named, TierReading, joined }
import ./tiebreaks { conflict_words }

// What's said to conflict. If that's put as two things, `halves` has them.
data Sides { both: Side, halves: (Side, Side)? }

pub fn read(here: Here, sentence: Sentence) -> Pair? {
  conflict = try sentence.tokens.find_where(token => conflict_words.has(token.text))
  for at in 0..sentence.tokens.size {
    end = sentence.after_any(at, cues.prevailing) else continue
    cue = predicates.as_meant(sentence, Cue { from: at, end, force: :overrides })
    loser = sentence.at(sentence.skip(end + 1, ["the", "that", "such"]))
    is_pointed = loser is "it" | "them" | "former" | "latter" or is_one_schedule(loser)
    if cue.force != :overrides or (sentence.at(end) == "over" and not is_pointed) { continue }
    if settled_by(here, sentence, conflict, cue) is some(pair) { return pair }
  }

  none
}

fn is_one_schedule(word: Str) -> Bool { numbers.schedule_words.has(word) }

fn settled_by(here: Here, sentence: Sentence, conflict: Int, cue: Cue) -> Pair? {
  verb = predicates.verb_start(sentence, cue.from)
  first = if conflict < verb { conflict + 1 } else { 0 }
  for from in reverse first..verb {
    if not may_begin_winner(sentence, from) { continue }

    scope = if conflict < from { sentence.before(from) } else { copy sentence }
    sides = sides_in(here, scope, conflict) else continue
    if not predicates.begins_statement(sentence, from) and sides.both.named.end != from { continue }

    winner = winner_at(here, sentence.before(verb), from, sides) else continue
    if winner.named.end == verb { return ranked(here.outline, sides, winner, cue) }
  }

  none
}

fn may_begin_winner(sentence: Sentence, at: Int) -> Bool {
  if sentence.at(at - 1) is "and" | "that" { return false }

  predicates.begins_statement(sentence, at)
    or sentence.at(at) is "the" | "this"
    or numbers.takes_number(sentence.at(at))
}

const linking: List<Text> = conflict_words
  + ["is", "are", "be", "in", "or", "and", ",", "ambiguity", "arises", "arising", "exists"]

fn sides_in(here: Here, sentence: Sentence, conflict: Int) -> Sides? {
  next = sentence.skip(conflict, linking)
  if sentence.at(next) is "between" | "among" {
    return as_list(here, sentence, try side_at(here, sentence, next + 1, :subject))
  }

  subject = subject_of(here, sentence, conflict)
  if sentence.at(next) != "with" { return as_list(here, sentence, try subject) }

  other = try side_at(here, sentence, next + 1, :subject)
  if subject is some(it) {
    return Sides { both: Side { ..it, named: joined(it.named, other.named) }, halves: (it, other) }
  }

  // "In any conflict with" leaves the winner as the other side, but "if the form conflicts"
  // doesn't.
  is_implied = sentence.at(conflict - 1) is "a" | "an" | "any" | "of" | "it" | "they"
  if is_implied { Sides { both: other, halves: none } } else { none }
}

fn subject_of(here: Here, sentence: Sentence, conflict: Int) -> Side? {
  var end = conflict
  while sentence.at(end - 1) is "is" | "are" | "be" | "in" | "should" | "shall" { end -= 1 }
  opener = try sentence.tokens[..end].find_last_where(token => {
    token.text is "if" | "where" | "when" | "should" | "that" | "extent" | "event"
  })

  side = try side_at(here, sentence.before(end), opener + 1, :subject)
  if side.named.end == end { side } else { none }
}

fn as_list(here: Here, sentence: Sentence, take both: Side) -> Sides {
  if sentence.at(both.named.end) is "and" | "or" { both.named.doubt = :cut_short }

  for joint in both.from..both.named.end {
    if sentence.at(joint) != "and" { continue }
    first = side_at(here, sentence.before(joint), both.from, :subject) else continue
    second = side_at(here, sentence, joint + 1, :subject) else continue
    return Sides { both, halves: (first, second) }
  }

  Sides { both, halves: none }
}

// The winner may only point back to a side, as "the latter" and "that Schedule" do.
fn winner_at(here: Here, sentence: Sentence, from: Int, sides: Sides) -> Side? {
  if side_at(here, sentence, from, :subject) is some(named) { return named }

  at = sentence.skip(tier_names.after_tier_lead_in(sentence, from), [
    "that", "such", "relevant", "applicable",
  ])
  if is_one_schedule(sentence.at(at)) {
    tier = TierReading {
      groups: sides.both.named.tier.groups.filter(group => group != :body),
      labels: sides.both.named.tier.labels.filter(label => groups.group_of(label) != :body),
    }

    return Side { from, named: Named { end: at + 1, tier, others: sides.both.named.others } }
  }

  (former, latter) = try sides.halves
  side = match sentence.at(at) {
    "former" => former
    "latter" => latter
    else => return none
  }

  Side { from, named: Named { ..side.named, end: at + 1, doubt: :tiebreak } }
}

// The loser is whatever conflicts and didn't win. An exception goes with what it's a part of.
fn ranked(outline: Outline, sides: Sides, winner: Side, cue: Cue) -> Pair {
  (all, won) = (sides.both.named.tier, winner.named.tier)
  spared = all.exceptions.filter(label => has(outline, won, label))
  upper = TierReading { ..won, exceptions: citations.merged(won.exceptions, spared) }
  lower = TierReading {
    groups: all.groups.filter(group => not won.groups.has(group)),
    labels: all.labels.filter(label => not won.labels.has(label)),
    exceptions: all.exceptions.filter(label => not spared.has(label)),
  }

  says_body = winner.named.says_body or sides.both.named.says_body
  Pair {
    upper: Side { ..winner, named: Named { ..winner.named, tier: upper, says_body } },
    lower: Side { ..sides.both, named: Named { ..sides.both.named, tier: lower } },
    cue,
  }
}

fn has(outline: Outline, tier: TierReading, label: Str) -> Bool {
  tier.groups.has(groups.group_of(label)) or tier.labels.any(outer => outline.is_in(label, outer))
}
