// The contract that's open, which is kept in this browser.
import storage
import extra/undo
import ./contract/contract { Contract, revised }
import ./contract/corrections { Anchor, Draft }
import ./contract/review { Review }
import ./contract/sample
import ./reading/passages { OrderReading }
import ./reading/references { Reading }

var history = undo.History<Draft>.new(max_steps: 100)

// Undoing past another tab's change would erase it.
live saved = storage.slot("draft", Draft { text: sample.text }, on.outside_change: @history.clear())

pub live draft = @saved.value
pub live contract = Contract(@draft)
pub live review = Review(@contract)
pub live is_sample = @draft.text == sample.text
pub live can_undo = @history.can_undo()
pub live can_redo = @history.can_redo()

// Returns how many corrections were dropped.
pub fn set_text(text: Str) -> Int {
  before = newest()
  next = revised(before, text)
  save(next)
  before.correction_count() - next.correction_count()
}

pub fn correct(anchor: Anchor, reading: Reading) {
  var next = newest()
  next.correct(anchor, reading)
  save(next)
}

// Another tab may have added a link to the same sentence while this one's form was open.
pub fn add(sentence: Anchor, reading: Reading) {
  var next = newest()
  next.add(sentence, reading)
  save(next)
}

pub fn forget(anchor: Anchor) {
  var next = newest()
  next.forget(anchor)
  save(next)
}

pub fn correct_order(anchor: Anchor, reading: OrderReading) {
  var next = newest()
  next.correct_order(anchor, reading)
  save(next)
}

pub fn add_order(sentence: Anchor, reading: OrderReading) {
  var next = newest()
  next.add_order(sentence, reading)
  save(next)
}

pub fn forget_order(anchor: Anchor) {
  var next = newest()
  next.forget_order(anchor)
  save(next)
}

pub fn undo_change() {
  var next = newest()
  if @history.undo(edit next) { @saved.set(next) }
}

pub fn redo_change() {
  var next = newest()
  if @history.redo(edit next) { @saved.set(next) }
}

// Another tab may have saved a moment ago, and this one not have heard yet.
pub fn newest() -> Draft {
  @saved.read_again()
  @draft
}

fn save(next: Draft) {
  if next == @draft { return }
  @history.record(@draft)
  @saved.set(next)
}
