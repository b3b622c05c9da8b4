// Divides a list into its items, where they follow a colon, have letters or have semicolons between
// them. Each is a reference of its own, since other words may come between them.
import ../rules/priority { Force }
import ./citations { Citation }
import ./contexts { Context }
import ./cues { Cue }
import ./exceptions
import ./general_words { after_lead_in }
import ./labels { Here }
import ./list_ends { Role, verbs }
import ./number_lists
import ./numbers { Place }
import ./outline { Extent, Outline }
import ./predicates
import ./references { Doubt }
import ./sentences { Sentence }

// An item's tokens, without its letter. It's marked if a colon or a letter shows that it's in a
// list, and it's joined if an "and" or an "or" does.
pub data ListItem { from: Int, to: Int, is_marked: Bool, is_joined: Bool }

// The words of priority that open a list, and what they say of each item.
pub data ListOpening {
  extent: Extent,
  subject: Citation,
  cue: Text,
  force: Force,
  doubt: Doubt?,
  clause_word: Text?,
}

// A list, and those of its items that are in this sentence.
pub data ItemList { opening: ListOpening, items: List<ListItem> }

// The clause whose list the paragraph at `index` could be an item of.
pub fn owner_of(outline: Outline, index: Int) -> Int? {
  paragraph = outline.paragraphs[index]
  if paragraph.is_first { return outline.clauses[paragraph.clause].parent }
  if outline.paragraphs[index - 1].clause == paragraph.clause { paragraph.clause } else { none }
}

const dashes: List<Text> = ["-", "–"]
pub const bullets: List<Text> = dashes + ["•", "·", "▪", "*"]

// A comma alone only separates two items, and doesn't show that they're one list.
const item_joints: List<Text> = ["and", "or", "and/or", "nor"]
const separators: List<Text> = item_joints + [";", ","]

pub fn is_opened_by(here: Here, sentence: Sentence, cue: Cue) -> Bool {
  marked_start(here, sentence, cue.end) is not none
}

// Returns where a marked list begins, if one follows the words of priority that end at `at`. It may
// begin after the sentence's last token, in the paragraphs that follow.
pub fn marked_start(here: Here, sentence: Sentence, at: Int) -> Int? {
  var end = after_lead_in(Context(here), sentence, at)
  if sentence.at(end) == "following" { end = after_lead_in(Context(here), sentence, end + 1) }
  if numbers.is_clause_word(sentence.at(end)) and sentence.kind_at(end + 1) != :item { end += 1 }
  start = sentence.skip(sentence.skip(end, [":"]), dashes)
  is_opened = sentence.at(end) == ":" or start == sentence.tokens.size
  if not is_opened and not begins_letters(here, sentence, end) { return none }

  // In "despite anything to the contrary:", the words have their object already.
  if citations.read_object(Context(here), sentence.before(end), at) is not none { return none }
  if start == sentence.tokens.size { start } else { sentence.skip(end, [":"]) }
}

// The "(a)" of "subject to (a) above" is a reference, and that of "(a) clause 4" isn't.
fn begins_letters(here: Here, sentence: Sentence, at: Int) -> Bool {
  first = letter_at(sentence, at).first_where(place => place.ordinal == 1) else return false
  if citations.starts_at(Context(here), sentence, after_letter(sentence, at)) { return true }

  for later in at + 1..sentence.tokens.size {
    if letter_at(sentence, later).has(first.next()) { return true }
  }

  false
}

// The places that the token could have, if it's an item's letter and has that item's words next.
pub fn letter_at(sentence: Sentence, at: Int) -> List<Place> {
  end = after_letter(sentence, at)
  next = sentence.at(end)
  if end == at
      or numbers.is_clause_word(sentence.at(at - 1))
      or number_lists.after_joint(sentence, end) is not none
      or number_lists.places.has(next)
      or next is "of" | ";" | ":" | "." | "(" | ")" | "" {
    return []
  }

  places_of_letter(sentence.at(at))
}

// Steps over an "(a)" or an "a)".
pub fn after_letter(sentence: Sentence, at: Int) -> Int {
  if sentence.kind_at(at) == :item { return at + 1 }
  if sentence.at(at + 1) == ")" { at + 2 } else { at }
}

pub fn places_of_letter(letter: Str) -> List<Place> {
  numbers.places_of(letter.trim_prefix("(").trim_suffix(")"))
}

// Divides the list that begins at `start`. If that's in an item that began a line, `known` has the
// places that its letter could have.
pub fn divide(
  here: Here,
  sentence: Sentence,
  start: Int,
  is_marked: Bool,
  known: List<Place> = [],
) -> List<ListItem> {
  var items = List<ListItem>(), places = copy known, at = start, is_joined = false
  bullet = bullets.filter(it => is_marked and it == sentence.at(start))
  while at < sentence.tokens.size {
    letter = if is_marked { letter_at(sentence, at) } else { [] }
    if not letter.is_empty() { places = letter }
    from = if letter.is_empty() { sentence.skip(at, bullet) } else { after_letter(sentence, at) }
    to = item_end(here, sentence, from, is_marked, places, bullet)
    items.push(ListItem { from, to, is_marked, is_joined })
    at = sentence.skip(to, separators)
    is_joined = item_joints.has(sentence.at(at - 1))
  }

  items
}

fn item_end(
  here: Here,
  sentence: Sentence,
  from: Int,
  is_marked: Bool,
  places: [Place],
  bullet: [Text],
) -> Int {
  // Once the sentence has gone on from the list, its semicolons are no longer the list's.
  var at = from, has_gone_on = false
  while at < sentence.tokens.size {
    word = sentence.at(at)
    next = sentence.skip(at, separators)
    letter = if next > at { letter_at(sentence, next) } else { [] }
    if places.any(place => letter.has(place.next())) or (word == ";" and not has_gone_on) {
      return at
    }

    if bullet.has(word) and here.outline.begins_line(sentence.tokens[at].extent) { return at }
    if letter_at(sentence, at)
        .any(it => it.ordinal == 1 and places.any(own => own.style == it.style)) {
      break
    }

    has_gone_on = has_gone_on or leaves_list(here, sentence, at, is_marked)
    at = (if word == "(" { exceptions.closing(sentence, at + 1) else at } else { at }) + 1
  }

  sentence.tokens.size
}

fn leaves_list(here: Here, sentence: Sentence, at: Int, is_marked: Bool) -> Bool {
  word = sentence.at(at)
  if word != "," { return word is ":" | ")" or is_main_verb(sentence, at) }

  not is_marked
    and sentence.kind_at(at + 1) == :word
    and sentence.at(at + 1) is not "and" | "or" | "as" | "which"
    and not citations.starts_at(Context(here), sentence, at + 1)
}

fn is_main_verb(sentence: Sentence, at: Int) -> Bool {
  (verbs.has(sentence.at(at)) or sentence.at(at) is "must" | "may")
    and sentence.at(at - 1) is not "that" | "which" | "who"
}

// Whether a semicolon after `at` belongs to an earlier list, as in "obey: clause 1, subject to…".
pub fn is_in_outer_list(sentence: Sentence, at: Int) -> Bool {
  colon = sentence.tokens[..at].find_last_where(token => token.text == ":") else return false
  sentence.tokens[colon..at].any(token => token.kind == :number)
}

// Whether the list may go on in the next paragraph.
pub fn is_left_open(sentence: Sentence, items: [ListItem]) -> Bool {
  last = items.last() else return true
  last.is_marked and sentence.at(last.to) == ";"
}

// The word, such as "clauses", that the list's numbers needn't repeat.
pub fn clause_word(sentence: Sentence, from: Int, to: Int) -> Text? {
  sentence.tokens[from..to].first_where(token => numbers.is_clause_word(token.text))?.text
}

// Reads what the item begins with, unless that's the subject of a new statement.
pub fn cited(context: Context, whole: Sentence, item: ListItem, word: Text?) -> Citation? {
  sentence = whole.before(item.to)
  if after_letter(sentence, item.from) == item.from + 2 { return none }

  role: Role = if item.is_marked or item.is_joined { :object } else { :subject }
  is_bare =
    sentence.kind_at(item.from) == :number and not number_lists.is_amount(sentence, item.from)
  citation = if is_bare
      and word is some(it)
      and (it.ends_with("s") or sentence.at(item.from).has('.')) {
    try citations.read_after(context, sentence, item.from, it)
  } else {
    try citations.read_object(context, sentence, item.from, role: role)
  }

  end = citation.end
  if predicates.begins_verb(sentence, predicates.after_aside(sentence, end) else end) {
    return none
  }

  if not item.is_marked and may_be_subject(sentence, end) { return none }
  citation
}

// With only a semicolon before a citation, a word after it could be a verb of any kind.
fn may_be_subject(sentence: Sentence, end: Int) -> Bool {
  if sentence.kind_at(end) != :word
      or sentence.at(end) is "the" | "it" | "each" | "either" | "neither" {
    return false
  }

  comma = sentence.find_any(end, sentence.tokens.size, [","]) else sentence.tokens.size
  sentence.at(end) is not "of" | "in" | "as" | "for" | "to"
    or sentence.tokens[end..comma].any(token => verbs.has(token.text))
}
