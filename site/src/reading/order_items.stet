// Divides an order's list into its items, each of which is returned as a sentence of its own.
import ./citations
import ./contexts { Context }
import ./exceptions { excepting }
import ./groups
import ./item_lists { after_letter, bullets, letter_at }
import ./labels { Here }
import ./numbers { Place }
import ./outline { Extent, Outline }
import ./sentences { Sentence }
import ./tier_names

// A list that has no subclauses may still run on over the clause's next paragraphs, so this reads
// the opening sentence again with those. It's in the paragraph at `index`.
pub fn run_on(outline: Outline, index: Int, opening: Sentence) -> Sentence {
  var last = index
  while outline.paragraphs.get(last + 1)?.clause == outline.paragraphs[index].clause { last += 1 }
  first_sentence(outline, Extent { ..opening.whole(), to: outline.paragraphs[last].extent.to })
}

fn first_sentence(outline: Outline, extent: Extent) -> Sentence {
  sentences.split(outline.text, extent).first()?.plain() else Sentence { tokens: [] }
}

// The items that are subclauses, and follow the paragraph at `index`.
pub fn subclauses(here: Here, index: Int, only_lettered: Bool) -> List<Sentence> {
  outline = here.outline
  var items = List<Sentence>(), has_semicolons = false
  for paragraph in outline.paragraphs[index + 1..] {
    clause = outline.clauses[paragraph.clause]
    is_lettered = clause.number.starts_with("(")
    if clause.depth <= outline.clauses[here.clause].depth { break }
    if clause.parent != here.clause or not paragraph.is_first { continue }
    if only_lettered and not is_lettered { break }

    sentence = first_sentence(outline, with_heading(outline, clause.heading, paragraph.extent))
    places = if is_lettered { item_lists.places_of_letter(clause.number) } else { [] }
    items.append(by_letters(sentence, 0, places))

    // After a list's full stop, the next subclause is about something else.
    if has_semicolons and not is_lettered and sentence.at(sentence.tokens.size - 1) == "." { break }
    has_semicolons = sentence.tokens.any(token => token.text == ";")
  }

  items
}

// A short item, such as "3.1.2 The Schedules", is taken for a heading.
fn with_heading(outline: Outline, heading: Str, words: Extent) -> Extent {
  before = outline.text[..words.from].trim_end().trim_suffix(".")
  if heading.is_empty() or not before.ends_with(heading) { return words }
  Extent { ..words, from: before.size - heading.size }
}

// The items that are in the sentence, from `start` on.
pub fn in_sentence(here: Here, sentence: Sentence, start: Int) -> List<Sentence> {
  first = sentence.skip(start, bullets)
  letter = letter_at(sentence, first)
  if not letter.is_empty() {
    return by_letters(sentence, after_letter(sentence, first), letter)
  }

  outside = outside_brackets(sentence, first)
  line_starts = outside.filter(at => here.outline.begins_line(sentence.tokens[at].extent))
  bulleted = outside.filter(at => {
    sentence.at(at) == sentence.at(start) and (line_starts.has(at) or sentence.at(at) == "•")
  })

  semicolons = outside.filter(at => sentence.at(at) == ";")
  cuts = if first > start and not bulleted.is_empty() {
    bulleted
  } else if not semicolons.is_empty() {
    semicolons
  } else if line_starts.size > 1
      and line_starts[0] == first
      and not has_running_comma(here, sentence, outside) {
    line_starts
  } else {
    comma_cuts(here, sentence, first)
  }

  var items = List<Sentence>(), from = first
  for to in cuts + [sentence.tokens.size] {
    item = trimmed(sentence, from, to)
    if item.at(0) is "provided" | "but" | "except" | "save" | "unless" { break }
    if after_ordinal(item) < item.tokens.size { items.push(item) }
    from = to
  }

  items
}

// Whether a line has a comma in the middle, so that its break may be only the page's.
fn has_running_comma(here: Here, sentence: Sentence, outside: [Int]) -> Bool {
  outside.any(at => {
    sentence.at(at - 1) == ","
      and sentence.at(at) != "and"
      and not here.outline.begins_line(sentence.tokens[at].extent)
  })
}

fn outside_brackets(sentence: Sentence, from: Int) -> List<Int> {
  var outside = List<Int>(), at = from
  while at < sentence.tokens.size {
    outside.push(at)
    at = (if sentence.at(at) == "(" { exceptions.closing(sentence, at + 1) else at } else { at })
      + 1
  }

  outside
}

// The first item begins at `start`, and its letter could have any of these places.
fn by_letters(sentence: Sentence, start: Int, first_places: [Place]) -> List<Sentence> {
  var items = List<Sentence>(), from = start, places = copy first_places
  for at in outside_brackets(sentence, start) {
    next = letter_at(sentence, at).filter(it => places.any(place => place.next() == it))
    if next.is_empty() { continue }
    items.push(trimmed(sentence, from, at))
    (from, places) = (after_letter(sentence, at), next)
  }

  to = outside_brackets(sentence, from).first_where(at => sentence.at(at) == ";")
  items.push(trimmed(sentence, from, to else sentence.tokens.size))
  items.filter(item => not item.tokens.is_empty())
}

// Where "Schedules 1 and 2, the clauses and the Exhibits" is cut. An "and" begins an item only
// after the last comma, and only if no other word marks the last item.
fn comma_cuts(here: Here, sentence: Sentence, start: Int) -> List<Int> {
  var cuts = List<Int>(), last_and: Int? = none, resume = start
  for at in outside_brackets(sentence, start) {
    if at < resume { continue }

    is_comma = sentence.at(at) == "," and sentence.after_any(at + 1, excepting) is none
    if exceptions.read_later(Context(here), sentence, at, []) is some(later) {
      resume = later.end
    } else if is_comma or sentence.after_any(at, ["then", "followed by"]) is not none {
      cuts.push(at)
      last_and = none
    } else if sentence.at(at) == "and"
        and groups.named_by(sentence.at(at + 1)) is not none
        and not groups.has_number(sentence, at + 1) {
      continue
    } else if sentence.at(at) == "and" {
      last_and = at
    } else if citations.read_one(Context(here), sentence, at, false, none) is some(cited) {
      resume = cited.joints.first()?.at else cited.end
    } else {
      resume = tier_names.after_tier_lead_in(sentence, at)
    }
  }

  is_marked = cuts.last() is some(at)
    and (sentence.at(at) != "," or sentence.at(at + 1) == "and" or sentence.at(at - 1) == "finally")
  if last_and is some(at) and not is_marked { cuts + [at] } else { cuts }
}

const edges: List<Text> = bullets + [";", ",", ".", "and", "or", "then"]

fn trimmed(sentence: Sentence, start: Int, end: Int) -> Sentence {
  var from = sentence.skip(start, edges), to = end
  from = sentence.after(from, "followed by") else from
  while to > from and edges.has(sentence.at(to - 1)) { to -= 1 }
  to = sentence.before_any(to, ["followed by", "; followed by", ", followed by"]) else to
  Sentence { tokens: if from < to { sentence.tokens[from..to] } else { [] } }
}

const ordinals: List<Text> = [
  "first", "second", "third", "fourth", "fifth", "sixth", "seventh", "eighth", "ninth", "tenth",
  "next", "last", "final",
]

// Steps over the "first," of "first, Schedule 2".
pub fn after_ordinal(item: Sentence) -> Int {
  if not ordinals.has(item.at(0).trim_suffix("ly")) { return 0 }
  item.skip(1, [",", ":", "-", "–", "priority"])
}
