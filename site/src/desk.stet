// The contract that's open, which is kept in this browser.
import storage
import ./contract/contract { Contract }
import ./contract/corrections { Anchor, Draft }
import ./contract/review { Review }
import ./contract/sample
import ./reading/references { Reading }

live saved = storage.slot("draft", Draft { text: sample.text })

pub live draft = @saved.value
pub live contract = Contract(@draft)
pub live review = Review(@contract)
pub live is_sample = @draft.text == sample.text

// Corrections to sentences that are no longer there are dropped. This returns how many those were.
pub fn set_text(text: Str) -> Int {
  var next = Draft { ..@draft, text }
  read = Contract(next)
  before = next.corrections.size
  next.corrections.retain(correction => read.link_at(correction.anchor) is not none)
  @saved.set(next)
  before - next.corrections.size
}

pub fn correct(anchor: Anchor, reading: Reading) {
  @saved.change(it => it.correct(anchor, reading))
}

pub fn forget(anchor: Anchor) { @saved.change(it => it.forget(anchor)) }
