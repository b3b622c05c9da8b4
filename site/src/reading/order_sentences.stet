// Reads a sentence that ranks the contract's body against its schedules, as an order of two tiers.
import ./cues { Cue }
import ./exceptions { excepting }
import ./groups
import ./labels { Here }
import ./list_ends { Role }
import ./names
import ./nothing_in
import ./numbers
import ./order_conflicts
import ./passages { OrderReading, Passage, TierWords }
import ./predicates
import ./sentences { Sentence }
import ./tier_names { Named, TierReading }

// What's named by the words that begin at `from`.
pub data Side { from: Int, named: Named }

pub data Pair { upper: Side, lower: Side, cue: Cue }

pub fn side_at(here: Here, sentence: Sentence, from: Int, role: Role) -> Side? {
  Side { from, named: try tier_names.read(here, sentence, from, role) }
}

// An order, and the tokens from its first side to the last of its words.
data Stated { passage: Passage, from: Int, end: Int }

pub fn read(here: Here, sentence: Sentence) -> List<Passage> {
  if not may_name_both(sentence) { return [] }

  var found = List<Stated>(), at = 0, unread = 0
  while at < sentence.tokens.size {
    pair = stated_at(here, sentence, at) else nothing_in.read_order(here, sentence, at)
    if pair is some(it) and is_order(it) {
      found.append(conflicts_in(here, sentence, unread, at))
      found.push(stated_by(here, sentence, it))
      at = max(it.upper.named.end, it.lower.named.end)
      unread = at
    } else {
      at += 1
    }
  }

  found.append(conflicts_in(here, sentence, unread, sentence.tokens.size))
  qualified(sentence, found)
}

// Reads each order among these tokens that settles a conflict.
fn conflicts_in(here: Here, sentence: Sentence, from: Int, to: Int) -> List<Stated> {
  var found = List<Stated>(), start = from
  while start < to {
    part = sentence.between(start, to)
    pair = order_conflicts.read(here, part) else break
    stated = stated_by(here, part, pair)
    if is_order(pair) {
      found.push(Stated { ..stated, from: start + stated.from, end: start + stated.end })
    }

    start += stated.end
  }

  found
}

const provisos: List<Text> = [
  "save that",
  "except that",
  "provided that",
  "provided , however , that",
  "but",
]

const qualifiers: List<Text> = excepting + ["unless"]

// Marks each order that's an exception to another, and doubts each that has any other exception.
fn qualified(sentence: Sentence, found: [Stated]) -> List<Passage> {
  openings = List.filled_by(found.size, index => {
    is_numbered = found[index].passage.reading.tiers.any(tier => not tier.labels.is_empty())
    opening = sentence.find_any(found.get(index - 1)?.end else 0, found[index].from, provisos)
    if is_numbered { opening } else { none }
  })

  unread = List
    .filled_by(sentence.tokens.size, at => at)
    .filter(at => sentence.after_any(at, qualifiers) is not none and not openings.has(some(at)))
  List.filled_by(found.size, index => {
    it = found[index]
    is_qualified = unread.any(at => at == 0 or at >= it.end)
    Passage {
      ..it.passage,
      whole: sentence.whole(),
      doubt: it.passage.doubt else if is_qualified { some(:qualified) } else { none },
      is_proviso: openings[index] is not none,
    }
  })
}

// Most sentences needn't be read, since they lack a word for the body or for a schedule.
fn may_name_both(sentence: Sentence) -> Bool {
  if not sentence.tokens.any(
    it => it.text == "part" or numbers.schedule_word(it.text) is not none
  ) {
    return false
  }

  for at, token in sentence.tokens {
    if token.text is "clauses" | "body" or names.after_contract(sentence, at) is not none {
      return true
    }
  }

  false
}

// Reads "the clauses take precedence over the Schedules", or "…are subject to…".
fn stated_at(here: Here, sentence: Sentence, at: Int) -> Pair? {
  if not predicates.begins_statement(sentence, at) and sentence.kind_at(at - 1) != :item {
    return none
  }

  role: Role = if sentence.at(at - 1) is "," | "and" | "but" { :possible_subject } else { :subject }
  subject = try side_at(here, sentence, at, role)
  cue = try predicates.cue_of(here, sentence, subject.named.end)
  object = side_at(here, sentence, cue.end, :object)
    else try side_at(here, sentence, try predicates.after_aside(sentence, cue.end), :object)
  match cue.force {
    :overrides => Pair { upper: subject, lower: object, cue }
    :yields => Pair { upper: object, lower: subject, cue }
    :mentions => none
  }
}

fn is_order(pair: Pair) -> Bool {
  is_body_against(pair.upper.named, pair.lower.named)
    or is_body_against(pair.lower.named, pair.upper.named)
}

// "This Agreement" includes its schedules, unless it's set against them all.
fn is_body_against(body: Named, other: Named) -> Bool {
  if not body.tier.groups.has(:body) or other.tier.groups.has(:body) { return false }

  not other.tier.groups.is_empty()
    or (body.says_body and other.tier.labels.any(label => groups.group_of(label) != :body))
}

fn stated_by(here: Here, sentence: Sentence, pair: Pair) -> Stated {
  sides = [pair.upper, pair.lower]
  items = sides.sorted_by(side => side.from).map(side => {
    words = sentence.extent(side.from, side.named.end)
    TierWords { words, named_to: words.to, others: side.named.others }
  })

  tiers = sides.map(side => {
    TierReading { ..side.named.tier, item: sides.count(other => other.from < side.from) }
  })

  passage = Passage {
    clause: here.clause,
    whole: sentence.whole(),
    phrase: sentence.extent(pair.cue.from, pair.cue.end),
    items,
    reading: OrderReading { tiers },
    doubt: pair.cue.doubt else pair.upper.named.doubt else pair.lower.named.doubt,
  }

  Stated {
    passage,
    from: min(pair.upper.from, pair.lower.from),
    end: max(pair.cue.end, max(pair.upper.named.end, pair.lower.named.end)),
  }
}
