// The link or order that's being corrected, if any.
import ./contract/corrections { Anchor }
import ./contract/links { Origin }
import ./desk
import ./reading/passages { OrderReading }
import ./reading/references { Reading }
import ./reading/tier_names { TierReading }

// This holds all that the form needs, so it's unharmed if another tab changes the contract.
pub data Case {
  // A link that's being added could rest on any of its clause's sentences.
  anchors: List<Anchor>,
  reading: Reading,
  // It's none for a link that's being added.
  origin: Origin?,
}

// The same for an order, with the words of each of its items.
pub data OrderCase {
  anchors: List<Anchor>,
  reading: OrderReading,
  origin: Origin?,
  items: List<Text> = [],
}

pub var open: Case? = none
pub var open_order: OrderCase? = none

pub fn begin(link: Int) {
  it = desk.contract.links[link]
  @open = Case { anchors: [it.anchor], reading: it.reading, origin: it.origin }
}

fn anchors_in(clause: Int) -> List<Anchor> {
  outline = desk.contract.outline
  links.sentences_of(outline, clause)
    .map(sentence => links.new_anchor(outline, desk.draft, clause, sentence))
}

pub fn begin_adding(clause: Int) {
  anchors = anchors_in(clause)
  if anchors.is_empty() { return }
  reading = Reading { subjects: [desk.contract.label(clause)], force: :yields }
  @open = Case { anchors, reading, origin: none }
}

pub fn begin_order(order: Int) {
  it = desk.contract.orders[order]
  items = it.passage.items.map(item => links.one_line(desk.contract.outline.quote(item.words)))
  @open_order = OrderCase { anchors: [it.anchor], reading: it.reading, origin: it.origin, items }
}

pub fn begin_adding_order(clause: Int) {
  anchors = anchors_in(clause)
  if anchors.is_empty() { return }
  reading = OrderReading { tiers: [TierReading {}, TierReading {}] }
  @open_order = OrderCase { anchors, reading, origin: none }
}

pub fn close() { (@open, @open_order) = (none, none) }
