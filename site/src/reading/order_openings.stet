// Reads the words that introduce a list as an order of precedence.
import ./citations
import ./contexts { Context }
import ./cues { Cue }
import ./item_lists
import ./labels { Here }
import ./outline { Extent }
import ./predicates
import ./references { Doubt }
import ./sentences { Sentence }
import ./tiebreaks { conflict_words }
import ./tier_names

pub data OrderOpening {
  phrase: Extent,
  // The token that its list begins at, which is past the last if the list is on later lines.
  start: Int,
  // It says "following" or has a colon, so there's a list even if none can be read.
  promises_list: Bool,
  // It's plainly about precedence, and doesn't only say that conflicts are settled in this order.
  is_express: Bool,
  // It says that what's higher in the list has priority, and that list may have come before.
  says_higher: Bool = false,
  is_ascending: Bool,
  doubt: Doubt?,
}

const precedence_words: List<Text> = ["precedence", "priority", "priorities"]
const directions: List<Text> = ["ascending", "descending", "increasing", "decreasing", "reverse"]

const ranking_words: List<Text> =
  conflict_words + ["conflicting", "prevail", "prevails", "govern", "control", "rank", "ranked"]

pub fn read(here: Here, sentence: Sentence) -> OrderOpening? {
  for at, token in sentence.tokens {
    if token.text == "order" and read_at(here, sentence, at) is some(opening) { return opening }
    if token.text == "higher" and read_higher(here, sentence, at) is some(opening) {
      return opening
    }
  }

  none
}

fn read_at(here: Here, sentence: Sentence, at: Int) -> OrderOpening? {
  from = sentence.before_any(at, precedence_words) else at
  end = sentence.after_any(at + 1, precedence_words.map(word => "of {word}")) else (at + 1)
  is_named = from < at or end > at + 1
  is_defined_term = sentence.is_capitalized(at) and not sentence.is_shouted(at)
  if not is_named and (is_defined_term or sentence.at(end) is "form" | "forms") { return none }

  before = sentence.before_any(from, directions + ["strict"]) else from
  is_following = sentence.at(before - 1) == "following"
  start = try list_start(here, sentence, end)
  if is_denied(sentence, before, end) or (not is_following and is_elsewhere(here, sentence, end)) {
    return none
  }

  lead_up = sentence.before(start)
  is_in_order = sentence.before_any(before, ["in", "in this", "in the"]) is not none
  is_introduced = if is_named {
    is_following or is_in_order or is_subject(lead_up, before, end)
  } else {
    is_following or (is_in_order and (before < from or points_ahead(lead_up, before, end)))
  }

  is_express = has_any(lead_up, precedence_words)
  is_about_rank = is_express or has_any(lead_up, ranking_words) or is_headed_so(here)
  if not is_introduced or not is_about_rank { return none }

  is_ascending = has_any(lead_up, ["ascending"])
  OrderOpening {
    phrase: sentence.extent(before, end),
    start,
    promises_list: is_following or sentence.at(start - 1) == ":",
    is_express,
    is_ascending,
    doubt: if not is_ascending and may_ascend(lead_up) { some(:direction) } else { none },
  }
}

// Reads "a term that's higher in the list has priority", whose "higher" is at `at`.
fn read_higher(here: Here, sentence: Sentence, at: Int) -> OrderOpening? {
  list = sentence.skip(at + 1, ["up", "in", "on", "the", "this", "that", "following", "above"])
  (from, end) = if sentence.at(list) == "list" {
    (at, list + 1)
  } else {
    (try sentence.before_any(at, ["listed"]), at + 1)
  }

  if not prevails_after(sentence, end) and not is_yielded_to(sentence, from) { return none }

  start = list_start(here, sentence, end) else sentence.tokens.size
  OrderOpening {
    phrase: sentence.extent(from, end),
    start,
    promises_list: sentence.at(start - 1) == ":",
    is_express: has_any(sentence, conflict_words + ["term", "terms", "provision", "document"]),
    says_higher: true,
    is_ascending: false,
    doubt: none,
  }
}

fn prevails_after(sentence: Sentence, from: Int) -> Bool {
  stop =
    sentence.find_any(from, sentence.tokens.size, ["lower", ":", ";"]) else sentence.tokens.size
  verb = sentence.find_any(from, stop, cues.prevailing + cues.overriding_verbs) else return false
  predicates.as_meant(sentence, Cue { from: verb, end: verb + 1, force: :overrides }).force
    == :overrides
}

// Whether the words before `to` are such as "a term lower in the list is subject to one".
fn is_yielded_to(sentence: Sentence, to: Int) -> Bool {
  for at in (sentence.find_any(0, to, ["lower"]) else to)..to {
    if cues.read(sentence, at) is some(cue) {
      return predicates.as_meant(sentence, cue).force == :yields
    }
  }

  false
}

fn has_any(sentence: Sentence, words: [Text]) -> Bool {
  sentence.tokens.any(token => words.has(token.text))
}

fn is_headed_so(here: Here) -> Bool {
  here.outline.lineage(here.clause).any(clause => {
    heading = here.outline.clauses[clause].heading.lower_ascii()
    precedence_words.any(word => heading.contains(word))
  })
}

// A list begins after a colon or a dash, at its first letter, or after an "is" with a name next.
fn list_start(here: Here, sentence: Sentence, from: Int) -> Int? {
  colon = sentence.find_any(from, sentence.tokens.size, [":"])
  if colon is some(at) and (at + 1 == sentence.tokens.size or is_first_letter(sentence, at + 1)) {
    return at + 1
  }

  for at in from..sentence.tokens.size {
    is_named_next = sentence.at(at) is "is" | "be" | "–" | "-"
      and colon is none
      and tier_names.read(here, sentence, at + 1, :object) is not none
    if is_first_letter(sentence, at) { return at }
    if sentence.at(at) is ":" | "." or is_named_next { return at + 1 }
    if sentence.at(at) == ";" { return none }
  }

  sentence.tokens.size
}

fn is_first_letter(sentence: Sentence, at: Int) -> Bool {
  item_lists.letter_at(sentence, at).any(place => place.ordinal == 1)
}

const most_denying_words = 4

// Finds the likes of "in no particular order of priority" and "this order does not apply to".
fn is_denied(sentence: Sentence, from: Int, end: Int) -> Bool {
  for at in reverse from - most_denying_words..from {
    if sentence.at(at) is "," | "following" { break }
    if sentence.at(at) is "no" | "not" | "without" { return true }
  }

  sentence.at(sentence.skip(end, ["does", "shall", "will", "is"])) == "not"
}

// "The order of precedence in clause 3" is some other list.
fn is_elsewhere(here: Here, sentence: Sentence, end: Int) -> Bool {
  place = sentence.skip(end, ["set", "out", "forth", "given", "stated", "specified", "listed"])
  sentence.at(place) == "above"
    or (sentence.at(place) is "in" | "under"
      and citations.read(Context(here), sentence, place + 1) is some(it)
      and it.is_numbered
      and not it.is_own)
}

// Whether the words say what the order is, as in "the order of precedence is as follows:".
fn is_subject(lead_up: Sentence, from: Int, end: Int) -> Bool {
  article = lead_up.before_any(from, ["the", "this", "that", "any"]) else from
  for at in article - 3..article {
    if cues.read(lead_up, at)?.end == article { return false }
  }

  var last = lead_up.tokens.size
  while last > end and lead_up.at(last - 1) is ":" | "–" | "-" | "." { last -= 1 }
  if lead_up.at(last - 1) == ")" {
    last = lead_up.tokens[..last].find_last_where(token => token.text == "(") else last
  }

  endings: List<Text> = [
    "is", "be", "applies", "apply", "below", "is the following", "be the following",
  ]
  last <= end
    or lead_up.before_any(last, endings) is not none
    or lead_up.find_any(end, last, ["as follows"]) is not none
}

fn points_ahead(lead_up: Sentence, from: Int, end: Int) -> Bool {
  lead_up.at(from - 1) == "this"
    or lead_up.find_any(end, lead_up.tokens.size, ["below", "listed", "follows"]) is not none
}

// Only "ascending" turns an order over, but other words may be meant to.
fn may_ascend(lead_up: Sentence) -> Bool {
  first = lead_up.tokens.first_where(token => token.text is "lowest" | "highest" | "least" | "most")
  has_any(lead_up, ["increasing", "reverse"]) or first?.text is some("lowest" | "least")
}
