// Checks that a clause which is said to prevail, with no "over", is the one that does.
import ./licence { check, despite_all, rival_words }

const over_all: List<Text> = [
  "{despite_all}, clause 2.1 shall prevail.",
  "Clause 2.1 shall prevail notwithstanding any other provision of this Agreement.",
  "Clause 2.1 shall prevail in the event of any conflict.",
]

test "it overrides everything, and the clause that says so gains nothing" {
  for words in over_all {
    check(["3.1 {words}"], ["2.1 >> 3.1", "2.1 >> 2.2", "3.1 ? 2.2"], to_check: 1)
  }

  check(
    ["3.1 {despite_all}, Schedule 2 prevails in the event of a conflict."],
    ["S2 >> 3.1", "S2 >> 2.1", "3.1 ? 2.1"],
    to_check: 1,
  )
}

test "it conflicts with another claim to override everything, and both are quoted" {
  rival = "{despite_all}, fraud is uncapped."
  for words in over_all {
    reworded: List<Text> = ["2.3 {rival}", "3.1 {words}"]
    check(reworded, ["2.1 xx 2.3"], to_settle: 1, to_check: 1)
    expect rival_words(reworded) == [rival, words]
  }
}

test "it overrides just what \"notwithstanding\" refers to" {
  check(
    ["3.1 Notwithstanding clause 2.1, clause 2.3 shall prevail."],
    ["2.3 >> 2.1", "3.1 ? 2.1", "2.3 ? 2.2"],
    to_check: 1,
  )
}

test "a clause that's only said to apply isn't said to prevail" {
  check(["3.1 {despite_all}, clause 2.1 shall apply to refunds."], ["3.1 >> 2.1"])
}
