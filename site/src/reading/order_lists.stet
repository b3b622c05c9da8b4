// Reads a list that's introduced as an order of precedence, on one line or several.
import ./contexts { Context }
import ./exceptions
import ./labels { Here }
import ./order_items
import ./order_openings
import ./outline { Extent }
import ./passages { OrderReading, Passage, TierWords }
import ./predicates
import ./references { Doubt }
import ./sentences { Sentence }
import ./tier_names { Named, TierReading }

// `first` is a sentence of the paragraph at `index`.
pub fn read(here: Here, index: Int, first: Sentence) -> Passage? {
  if order_openings.read(here, first) is none { return none }

  sentence = order_items.run_on(here.outline, index, first)
  opening = try order_openings.read(here, sentence)
  later = listed(here, index, sentence, opening.start, opening.promises_list)
  earlier = if opening.says_higher and later.items.is_empty() {
    list_before(here, index, sentence, opening.phrase)
  } else {
    none
  }

  chosen = earlier else later
  list = chosen.items

  names = list.map(item => tier_of(here, item))
  is_order = names.any(it => it is not none)
    or (opening.is_express
      and (opening.promises_list or opening.says_higher or not list.is_empty()))
  if not is_order { return none }

  items = List.filled_by(list.size, item => item_of(list[item], names[item]))
  tiers =
    List.filled_by(list.size, item => TierReading { ..names[item]?.tier else TierReading {}, item })
  end = max(sentence.whole().to, items.last()?.words.to else 0)
  Passage {
    clause: chosen.clause,
    whole: Extent {
      from: chosen.from,
      to: if here.outline.text.get(end) == '.' { end + 1 } else { end },
    },
    phrase: opening.phrase,
    items,
    reading: OrderReading { tiers: if opening.is_ascending { tiers.reversed() } else { tiers } },
    doubt: doubt_of_list(names) else opening.doubt,
  }
}

// A list's items, and the clause and the place in the text where its opening sentence begins.
data TierList { clause: Int, from: Int, items: List<Sentence> }

// The list begins at the token `start`, or else after the paragraph at `index`.
fn listed(here: Here, index: Int, sentence: Sentence, start: Int, is_promised: Bool) -> TierList {
  var items = order_items.in_sentence(here, sentence, start)
  if items.is_empty() and sentence.whole().to == here.outline.paragraphs[index].extent.to {
    items = order_items.subclauses(here, index, not is_promised)
  }

  TierList { clause: here.clause, from: sentence.whole().from, items }
}

// Finds the last list before `phrase` in its own clause, or in the one before if it cites that.
fn list_before(here: Here, index: Int, sentence: Sentence, phrase: Extent) -> TierList? {
  outline = here.outline
  own = Here { ..here, clause: here.numbered_clause() }
  cited = exceptions.cited_between(Context(here), sentence, 0, sentence.tokens.size)
  owners = [here.numbered()] + cited.filter(label => label == own.previous())
  for at in reverse 0..=index {
    paragraph = outline.paragraphs[at]
    there = Here { ..here, clause: paragraph.clause }
    if not owners.any(label => there.is_within(label)) { break }

    for _, written in reverse sentences.split(outline.text, paragraph.extent) {
      opening = order_items.run_on(outline, at, written)
      colon =
        opening.tokens.find_where(it => it.text == ":" and it.extent.to < phrase.from) else continue
      list = listed(there, at, opening, colon + 1, true)
      return if list.items.size > 1 { list } else { none }
    }
  }

  none
}

fn tier_of(here: Here, item: Sentence) -> Named? {
  var named = try tier_names.read(here, item, order_items.after_ordinal(item), :possible_subject)
  if predicates.cue_of(here, item, named.end) is not none { named.doubt = :item_statement }
  named.past_title(here, item)
}

fn item_of(item: Sentence, named: Named?) -> TierWords {
  words = item.whole()
  it = named else return TierWords { words, named_to: words.from }
  TierWords { words, named_to: item.extent(0, it.end).to, others: it.others }
}

fn doubt_of_list(names: [Named?]) -> Doubt? {
  if names.size < 2 { return :no_list }
  if names.any(it => it is none) { return :empty_tier }
  names.filter_map(it => it?.doubt).first()
}
