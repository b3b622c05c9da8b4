// Checks that a list goes on after an example in brackets.
import ./licence { capped, check }

pub const indemnity =
  "2.1 Subject to clause 3 (including clause 3.2) and clause 1.1, it shall indemnify."

test "a list goes on after an example" {
  check([indemnity], ["1.1 >> 2.1", "3.1 >> 2.1", "3.2 >> 2.1"], text: capped)
}

test "a circle through its later clause is listed" {
  charges = "1.1 Subject to clause 2.1, the Customer shall pay."
  check([indemnity, charges], ["1.1 xx 2.1"], to_settle: 1, text: capped)
}

test "an exception in the example's brackets counts" {
  list = "clause 3 (including clause 3.2 but not clause 3.1) and clause 1.1"
  check(
    ["2.1 Notwithstanding {list}, it shall indemnify."],
    ["2.1 >> 3.2", "2.1 >> 1.1", "2.1 ? 3.1"],
    text: capped,
  )
}

test "the list stops short of a clause that begins a new statement" {
  rest = "clause 3 (including clause 3.2) and clause 1.1 applies to refunds"
  check(["2.1 It shall indemnify subject to {rest}."], ["3.2 >> 2.1", "1.1 ? 2.1"], text: capped)
}
