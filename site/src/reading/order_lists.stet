// Reads a list that's introduced as an order of precedence, on one line or several.
import ./labels { Here }
import ./order_items
import ./order_openings
import ./outline { Extent }
import ./passages { Item, OrderReading, Passage }
import ./predicates
import ./references { Doubt }
import ./sentences { Sentence }
import ./tier_names { Named, TierReading }

// `first` is a sentence of the paragraph at `index`.
pub fn read(here: Here, index: Int, first: Sentence) -> Passage? {
  if order_openings.read(here, first) is none { return none }

  sentence = order_items.run_on(here.outline, index, first)
  opening = try order_openings.read(here, sentence)
  var list = order_items.in_sentence(here, sentence, opening.start)
  if list.is_empty() and sentence.whole().to == here.outline.paragraphs[index].extent.to {
    list = order_items.subclauses(here, index, not opening.promises_list)
  }

  names = list.map(item => named_by(here, item))
  is_order = names.any(it => it is not none)
    or (opening.is_express and (opening.promises_list or not list.is_empty()))
  if not is_order { return none }

  items = List.filled_by(list.size, item => item_of(list[item], names[item]))
  tiers =
    List.filled_by(list.size, item => TierReading { ..names[item]?.tier else TierReading {}, item })
  end = max(sentence.whole().to, items.last()?.words.to else 0)
  Passage {
    clause: here.clause,
    whole: Extent {
      ..sentence.whole(),
      to: if here.outline.text.get(end) == '.' { end + 1 } else { end },
    },
    phrase: opening.phrase,
    items,
    reading: OrderReading { tiers: if opening.is_ascending { tiers.reversed() } else { tiers } },
    doubt: doubt_of(names) else opening.doubt,
  }
}

fn named_by(here: Here, item: Sentence) -> Named? {
  var named = try tier_names.read(here, item, order_items.after_ordinal(item), :possible_subject)
  if predicates.cue_of(here, item, named.end) is not none { named.doubt = :item_statement }
  tier_names.with_later_exception(here, item, named)
}

fn item_of(item: Sentence, named: Named?) -> Item {
  words = item.whole()
  Item { words, named_to: if named is some(it) { item.extent(0, it.end).to } else { words.from } }
}

fn doubt_of(names: [Named?]) -> Doubt? {
  if names.size < 2 { return :no_list }
  if names.any(it => it is none) { return :empty_tier }
  names.filter_map(it => it?.doubt).first()
}
