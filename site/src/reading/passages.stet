// An order of precedence that was found in the contract, and what it's taken to mean.
import json { Json }
import ./groups { Group }
import ./outline { Extent }
import ./references { Doubt, Reference }
import ./tier_names { TierReading }

// The tiers are highest first. They're kept, but rank nothing, once it's said to be no order.
pub data OrderReading { tiers: List<TierReading>, is_order: Bool = true }

pub OrderReading is Json

// A tier's words, and where the part of them that names its clauses ends.
pub data TierWords {
  words: Extent,
  named_to: Int,
  // The groups that it names as "the other Schedules" does.
  others: List<Group> = [],
}

pub data Passage {
  // The clause that it begins in.
  clause: Int,
  // Its sentence, or for a list, from the start of that to the end of its last item.
  whole: Extent,
  // The words that make it an order, such as "order of precedence".
  phrase: Extent,
  // They're in the order of the text.
  items: List<TierWords> = [],
  reading: OrderReading,
  doubt: Doubt? = none,
  // It follows words such as "save that", and so is an exception to its clause's other orders.
  is_proviso: Bool = false,
}

// Whether a reference's words are the order's own. An item may go on to other things, as "any form
// signed under clause 4" and "clause 4 prevails over clause 5" do, and those are still references.
pub fn Passage.takes(self, reference: Reference) -> Bool {
  phrase = reference.phrase
  if phrase.overlaps(@phrase) { return true }

  @items.any(item => {
    start = if reference.reading.force == :mentions { phrase.from } else { phrase.to - 1 }
    phrase.overlaps(item.words) and (not item.words.covers(phrase) or start < item.named_to)
  })
}
