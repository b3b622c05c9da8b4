// The lawyer's own readings, which take the place of the page's.
import json { Json }
import ../reading/passages { OrderReading }
import ../reading/references { Reading }

// Says which words a correction is about, in a way that outlasts edits to the rest of the contract.
// If the sentence itself changes, the correction no longer applies to it.
pub data Anchor {
  label: Text,
  // For an order that's a list, this has its items too.
  sentence: Text,
  // Tells apart the links that were added to one sentence by hand. The page's first edition also
  // counted off a sentence's references by it, and no link has such an anchor now.
  place: Int,
  is_added: Bool = false,
  // It's none for a link that was added, which rests on the whole sentence.
  words: Words? = none,
}

// Where a reference's words are in an anchor's sentence, in bytes.
pub data Words { from: Int, to: Int }

// The place of an anchor that has words. A first edition that's still open in some tab ignores the
// words, and finds nothing at this place.
pub const no_place = -1

pub data Correction { anchor: Anchor, reading: Reading }
pub data OrderCorrection { anchor: Anchor, reading: OrderReading }

// All that's saved: the contract as it was pasted, and what's been corrected in it.
pub data Draft {
  text: Text,
  corrections: List<Correction> = [],
  orders: List<OrderCorrection> = [],
}

pub Words is Json
pub Anchor is Json
pub Correction is Json
pub OrderCorrection is Json
pub Draft is Json

pub fn Draft.correction_count(self) -> Int { @corrections.size + @orders.size }

pub fn Draft.reading_at(self, anchor: Anchor) -> Reading? {
  claim (result is none) == every correction in @corrections { correction.anchor != anchor }
  claim if result is some(reading) { @corrections.has(Correction { anchor, reading }) }

  @corrections.first_where(correction => correction.anchor == anchor)?.reading
}

pub fn Draft.correct(edit self, anchor: Anchor, reading: Reading) {
  claim @text == old @text and @orders == old @orders and @reading_at(anchor) == reading
  claim every other in old @corrections { other.anchor == anchor or @corrections.has(other) }
  claim every other in @corrections {
    other == Correction { anchor, reading } or (old @corrections).has(other)
  }

  @forget(anchor)
  @corrections.push(Correction { anchor, reading })
}

// Adds a link by hand, beside any that its sentence has already.
pub fn Draft.add(edit self, sentence: Anchor, reading: Reading) {
  claim @text == old @text and @orders == old @orders
  claim @corrections.size == (old @corrections).size + 1
  claim (old @corrections).is_prefix_of(@corrections)
  claim @corrections.last() is some(it)
    and it.reading == reading
    and it.anchor == Anchor { ..sentence, place: it.anchor.place }
    and every other in old @corrections { other.anchor != it.anchor }

  @corrections.push(Correction { anchor: @unused(sentence), reading })
}

// Returns the anchor, at a later place if it has a correction already.
pub fn Draft.unused(self, wanted: Anchor) -> Anchor {
  claim @reading_at(result) is none and result == Anchor { ..wanted, place: result.place }

  var anchor = copy wanted
  while @reading_at(anchor) is not none { anchor.place += 1 }
  anchor
}

pub fn Draft.forget(edit self, anchor: Anchor) {
  claim @text == old @text and @orders == old @orders
  claim @corrections == (old @corrections).filter(other => other.anchor != anchor)

  @corrections.retain(other => other.anchor != anchor)
}

pub fn Draft.order_at(self, anchor: Anchor) -> OrderReading? {
  claim (result is none) == every it in @orders { it.anchor != anchor }
  claim if result is some(reading) { @orders.has(OrderCorrection { anchor, reading }) }

  @orders.first_where(it => it.anchor == anchor)?.reading
}

pub fn Draft.correct_order(edit self, anchor: Anchor, reading: OrderReading) {
  claim @text == old @text and @corrections == old @corrections and @order_at(anchor) == reading
  claim every other in old @orders { other.anchor == anchor or @orders.has(other) }
  claim every other in @orders {
    other == OrderCorrection { anchor, reading } or (old @orders).has(other)
  }

  @forget_order(anchor)
  @orders.push(OrderCorrection { anchor, reading })
}

// Adds an order by hand, beside any that its sentence has already.
pub fn Draft.add_order(edit self, sentence: Anchor, reading: OrderReading) {
  claim @text == old @text and @corrections == old @corrections
  claim @orders.size == (old @orders).size + 1 and (old @orders).is_prefix_of(@orders)
  claim @orders.last() is some(it)
    and it.reading == reading
    and it.anchor == Anchor { ..sentence, place: it.anchor.place }
    and every other in old @orders { other.anchor != it.anchor }

  var anchor = copy sentence
  while @order_at(anchor) is not none { anchor.place += 1 }
  @orders.push(OrderCorrection { anchor, reading })
}

pub fn Draft.forget_order(edit self, anchor: Anchor) {
  claim @text == old @text and @corrections == old @corrections
  claim @orders == (old @orders).filter(other => other.anchor != anchor)

  @orders.retain(other => other.anchor != anchor)
}
