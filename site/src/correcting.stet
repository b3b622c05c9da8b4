// The reading that's being corrected, if any.
import ./contract/corrections { Anchor }
import ./contract/links { Origin }
import ./desk
import ./reading/references { Reading }

// This holds all that the form needs, so it's unharmed if another tab changes the contract.
pub data Case {
  // A link that's being added could rest on any of its clause's sentences.
  anchors: List<Anchor>,
  reading: Reading,
  // It's none for a link that's being added.
  origin: Origin?,
}

pub var open: Case? = none

pub fn begin(link: Int) {
  it = desk.contract.links[link]
  @open = Case { anchors: [it.anchor], reading: it.reading, origin: it.origin }
}

pub fn begin_adding(clause: Int) {
  outline = desk.contract.outline
  anchors = links.sentences_of(outline, clause)
    .map(sentence => links.new_anchor(outline, desk.draft, clause, sentence))
  if anchors.is_empty() { return }
  reading = Reading { subjects: [desk.contract.label(clause)], force: :yields }
  @open = Case { anchors, reading, origin: none }
}

pub fn close() { @open = none }
