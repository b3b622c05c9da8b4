// Which clauses a piece of general wording also names, in clause 3.1.
import ./fixtures { ending_in }
import ./helpers { contract_of }
import ./review { Review }

fn named_by(words: Str) -> List<Text> {
  general =
    contract_of(ending_in("{words} it shall pay.")).links.filter(it => it.reading.is_blanket)
  expect general.size == 1
  general[0].reading.targets
}

test "it names a clause that's joined to it, or is given as an example" {
  words = each(
    "Subject to clause 2.1 and the other terms of this Agreement,",
    "Subject to the other terms of this Agreement and clause 2.1,",
    "Except as provided in clause 2.1 or elsewhere in this Agreement,",
    "Notwithstanding clause 2.1 or any other provision,",
    "Subject to the terms of this Agreement (including clause 2.1),",
    "Subject to this Agreement, and in particular clause 2.1,",
    "Notwithstanding any other provision (including clause 2.1 but not clause 2.3),",
    "Nothing in this Agreement (including clause 2.1 but not clause 2.3) limits what",
    "Notwithstanding any other provision, including without limitation clause 2.1,",
    "Notwithstanding any other provision (including, but not limited to, the cap in clause 2.1),",
    "Notwithstanding anything in this Agreement to the contrary, including Section 2.1,",
  )
  expect named_by(words) == ["2.1"]
}

test "it doesn't name one that's only mentioned nearby, is excepted, or is its own" {
  words = each(
    "Subject to the terms of this Agreement, under clause 2.1",
    "Subject to the terms of this Agreement, for all losses, including those in clause 2.1,",
    "Under clause 2.1, and subject to the terms of this Agreement,",
    "Notwithstanding any other provision (not including clause 2.1),",
    "Notwithstanding any other provision, including clause 3.1,",
  )
  expect named_by(words) == []
}

test "an example that's missing is listed once" {
  read = contract_of(ending_in("Subject to this Agreement, including clause 9, it shall pay."))
  expect Review(read).dead_ends.map(it => it.missing) == [["9"]]
}
