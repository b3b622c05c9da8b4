// Reads a sentence that ranks the contract's body against its schedules, as an order of two tiers.
import ./cues { Cue }
import ./exceptions { excepting }
import ./groups
import ./labels { Here }
import ./limiting
import ./list_ends { Role }
import ./names
import ./numbers
import ./order_conflicts
import ./passages { Item, OrderReading, Passage }
import ./predicates
import ./protections
import ./sentences { Sentence }
import ./tier_names { Named, TierReading }

// What's named by the words that begin at `from`.
pub data Side { from: Int, named: Named }

pub data Pair { upper: Side, lower: Side, cue: Cue }

pub fn side_at(here: Here, sentence: Sentence, from: Int, role: Role) -> Side? {
  Side { from, named: try tier_names.read(here, sentence, from, role) }
}

pub fn read(here: Here, sentence: Sentence) -> List<Passage> {
  if not may_name_both(sentence) { return [] }

  var found = List<Passage>(), at = 0
  while at < sentence.tokens.size {
    pair = stated_at(here, sentence, at) else nothing_in(here, sentence, at)
    if pair is some(it) and is_order(it) {
      found.push(passage_of(here, sentence, it))
      at = max(it.upper.named.end, it.lower.named.end)
    } else {
      at += 1
    }
  }

  if found.is_empty() and order_conflicts.read(here, sentence) is some(pair) and is_order(pair) {
    found.push(passage_of(here, sentence, pair))
  }

  found
}

// Most sentences needn't be read, since they lack a word for the body or for a schedule.
fn may_name_both(sentence: Sentence) -> Bool {
  if not sentence.tokens.any(
    it => it.text == "part" or numbers.schedule_word(it.text) is not none
  ) {
    return false
  }

  for at, token in sentence.tokens {
    if token.text is "clauses" | "body" or names.after_contract(sentence, at) is not none {
      return true
    }
  }

  false
}

// Reads "the clauses take precedence over the Schedules", or "…are subject to…".
fn stated_at(here: Here, sentence: Sentence, at: Int) -> Pair? {
  if not predicates.begins_statement(sentence, at) and sentence.kind_at(at - 1) != :item {
    return none
  }

  role: Role = if sentence.at(at - 1) is "," | "and" | "but" { :possible_subject } else { :subject }
  subject = try side_at(here, sentence, at, role)
  cue = try predicates.cue_of(here, sentence, subject.named.end)
  object = side_at(here, sentence, cue.end, :object)
    else try side_at(here, sentence, try predicates.after_aside(sentence, cue.end), :object)
  match cue.force {
    :overrides => Pair { upper: subject, lower: object, cue }
    :yields => Pair { upper: object, lower: subject, cue }
    :mentions => none
  }
}

// Reads "nothing in the Schedules overrides the clauses".
fn nothing_in(here: Here, sentence: Sentence, at: Int) -> Pair? {
  lower = try side_at(here, sentence, try sentence.after_any(at, limiting.negators), :subject)
  verb = try limiting.verb_after(sentence, lower.named.end)
  end = sentence.skip(verb, cues.limiting + ["or", "from"])
  start = protections.after_verbs(sentence, verb)
  cue = Cue { from: verb, end, force: :overrides }
  if side_at(here, sentence, start, :object) is some(upper) { return Pair { upper, lower, cue } }

  for under in start..sentence.tokens.size {
    from = protections.after_holding(sentence, start, under) else continue
    upper = side_at(here, sentence, from, :object) else continue
    if not protections.is_last(protections.protected(here, sentence, upper.named.end), 0) { break }
    return Pair { upper, lower, cue: Cue { ..cue, doubt: :held_under } }
  }

  none
}

fn is_order(pair: Pair) -> Bool {
  is_body_against(pair.upper.named, pair.lower.named)
    or is_body_against(pair.lower.named, pair.upper.named)
}

// "This Agreement" includes its schedules, unless it's set against them all.
fn is_body_against(body: Named, other: Named) -> Bool {
  if not body.tier.groups.has(:body) or other.tier.groups.has(:body) { return false }

  not other.tier.groups.is_empty()
    or (body.says_body and other.tier.labels.any(label => groups.group_of(label) != :body))
}

fn passage_of(here: Here, sentence: Sentence, pair: Pair) -> Passage {
  sides = [pair.upper, pair.lower]
  items = sides.sorted_by(side => side.from).map(side => {
    words = sentence.extent(side.from, side.named.end)
    Item { words, named_to: words.to }
  })

  tiers = sides.map(side => {
    TierReading { ..side.named.tier, item: sides.count(other => other.from < side.from) }
  })

  end = max(pair.cue.end, max(pair.upper.named.end, pair.lower.named.end))
  qualifiers = excepting + ["unless"]
  is_qualified = sentence.after_any(0, qualifiers) is not none
    or sentence.find_any(end, sentence.tokens.size, qualifiers) is not none
  Passage {
    clause: here.clause,
    whole: sentence.whole(),
    phrase: sentence.extent(pair.cue.from, pair.cue.end),
    items,
    reading: OrderReading { tiers },
    doubt: pair.cue.doubt
      else pair.upper.named.doubt
      else pair.lower.named.doubt
      else if is_qualified { some(:qualified) } else { none },
  }
}
