// Checks that words in any order can be read and marked.
import ./fixtures { licence }
import ./helpers { contract_of }
import ./pieces

const phrases: List<Text> = [
  "subject to", "notwithstanding", "nothing in", "limits", "limits no", "does not limit",
  "its rights", "liability", "under", "except under", "other than", "including", "but not",
  "however", "prevail", "shall", "over", "in the event of any conflict", "between", "with", "if",
  "save that", "higher in the list", "has priority", "this clause", "this Agreement", "clause 2.1",
  "clause 9", "Schedule 2", "the Schedules", "the other Schedules", "the clauses",
  "any other provision", "the latter", "and", "or", "for", ",", ",", ";", ":", "(", ")", ". The",
  "(including", "(such as", "\n", "\n(a)", "\n(b)", "\nSection 2.2", "\nSchedule 1",
]

type Phrase = Int where 0 <= it < phrases.size
type Jumble = List<Phrase> where it.size <= 30

test "each paragraph and each order is cut into pieces that have just its words" (jumble: Jumble) {
  read = contract_of(licence([
    "3.1 {jumble.map(it => phrases[it]).join(" ")}",
    "3.2 It has: (a) Schedule 2; (b) the clauses; and a term higher in the list prevails.",
  ]))
  for block in pieces.blocks(read) {
    expect block.pieces.map(it => it.words).join("") == read.outline.quote(block.paragraph.extent)
  }

  for order in read.orders {
    tiers = List.filled_by(order.reading.tiers.size, tier => tier)
    words = pieces.of_order(read.outline, order, tiers).map(it => it.words).join("")
    expect words == read.outline.quote(order.passage.whole)
  }
}
