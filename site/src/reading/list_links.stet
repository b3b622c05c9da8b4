// Gives the force of words such as "subject to:" to each item of the list that they open.
// item_lists.stet divides the list into its items.
import ./citations { Citation }
import ./contexts { Context }
import ./cues { Cue }
import ./general_words
import ./groups
import ./guesses
import ./item_lists { ItemList, ListItem, ListOpening }
import ./labels { Here }
import ./phrases { Phrase }
import ./predicates
import ./sentences { Sentence }
import ./winners { Winner }

// Finds the sentence's lists. It may carry on one that an earlier paragraph opened.
pub fn find(
  here: Here,
  paragraph: Int,
  sentence: Sentence,
  winner: Winner?,
  carried: ListOpening?,
) -> List<ItemList> {
  var lists = List<ItemList>(), at = 0
  if carried is some(opening) {
    letter = item_lists.places_of_letter(here.outline.clauses[here.clause].number)
    lists.push(ItemList {
      opening,
      items: item_lists.divide(here, sentence, 0, true, known: letter),
    })
  }

  has_signs = sentence.tokens.any(token => token.kind == :item or token.text is ":" | ";" | ")")
  if not has_signs and sentence.at(sentence.tokens.size - 1) == "." { return lists }

  while at < sentence.tokens.size {
    cue = predicates.cue_at(here, sentence, at)
    if cue is some(it) and list_after(here, paragraph, sentence, winner, at, it) is some(list) {
      lists.push(list)
    }

    at = cue?.end else (at + 1)
  }

  lists
}

fn list_after(
  here: Here,
  paragraph: Int,
  sentence: Sentence,
  winner: Winner?,
  at: Int,
  cue: Cue,
) -> ItemList? {
  marked = item_lists.marked_start(here, sentence, cue.end)
  start = marked else cue.end
  items = item_lists.divide(here, sentence, start, marked is not none)
  if marked is none and (items.size < 2 or item_lists.is_in_outer_list(sentence, at)) {
    return none
  }

  subject = subject_before(here, sentence, cue) else winner?.subject_of(here, sentence, cue)
  opening = ListOpening {
    extent: sentence.extent(0, start),
    subject: subject else phrases.own(here, paragraph, sentence, at),
    cue: cue.words_in(sentence),
    force: cue.force,
    doubt: if subject is none {
      guesses.doubt_without_subject(here, sentence, at, cue, false)
    } else {
      cue.doubt
    },
    clause_word: item_lists.clause_word(sentence, cue.end, items.first()?.to else start),
  }

  ItemList { opening, items: if marked is none { items[1..] } else { items } }
}

fn subject_before(here: Here, sentence: Sentence, cue: Cue) -> Citation? {
  for at in 0..cue.from {
    subject = predicates.subject_at(here, sentence, at) else continue
    if predicates.cue_of(here, sentence, subject.end)?.end == cue.end {
      return guesses.as_subject(sentence, at, subject)
    }
  }

  none
}

pub fn phrase_of(here: Here, sentence: Sentence, opening: ListOpening, item: ListItem) -> Phrase? {
  object = try item_lists.cited(Context.after_cue(here), sentence, item, opening.clause_word)
  if not object.is_numbered and not object.is_general { return none }

  // Only a number at the very start has the list's force, but no claim over everything is lost.
  at = item.from
  is_first = object.is_general or groups.read_schedules(Context(here), sentence, at) is not none
  from = if is_first { at } else { general_words.after_lead_in(Context(here), sentence, at) }
  has_force = if object.is_general { opening.force == :overrides } else { from == at }
  cue = if has_force {
    Cue { from: at, end: at, force: opening.force, doubt: opening.doubt }
  } else {
    Cue { from: at, end: at, force: :mentions, doubt: :later_in_item }
  }

  Phrase { from, end: object.end, subject: opening.subject, cue, object }
}
