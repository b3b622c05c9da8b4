// The lawyer's own readings, which take the place of the page's.
import json { Json }
import ../reading/references { Reading }

// Says which words a correction is about, in a way that outlasts edits to the rest of the contract.
// If the sentence itself changes, the correction no longer applies to it.
pub data Anchor {
  label: Text,
  sentence: Text,
  // Which of the sentence's references it is. Those added by hand are counted separately.
  place: Int,
  is_added: Bool = false,
}

pub data Correction { anchor: Anchor, reading: Reading }

// All that's saved: the contract as it was pasted, and what's been corrected in it.
pub data Draft { text: Text, corrections: List<Correction> = [] }

pub Anchor is Json
pub Correction is Json
pub Draft is Json

pub fn Draft.reading_at(self, anchor: Anchor) -> Reading? {
  claim (result is none) == every correction in @corrections { correction.anchor != anchor }
  claim if result is some(reading) { @corrections.has(Correction { anchor, reading }) }

  @corrections.first_where(correction => correction.anchor == anchor)?.reading
}

pub fn Draft.correct(edit self, anchor: Anchor, reading: Reading) {
  claim @text == old @text and @reading_at(anchor) == reading
  claim every other in old @corrections { other.anchor == anchor or @corrections.has(other) }

  @forget(anchor)
  @corrections.push(Correction { anchor, reading })
}

pub fn Draft.forget(edit self, anchor: Anchor) {
  claim @text == old @text
  claim @corrections == (old @corrections).filter(other => other.anchor != anchor)

  @corrections.retain(other => other.anchor != anchor)
}
