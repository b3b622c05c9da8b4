// Checks which clause prevails where "Nothing in…" protects another.
import ./licence { check }

test "a clause yields to one whose obligations it doesn't affect" {
  words = "Nothing in this clause affects the Customer's obligations under clause 3.1."
  check(["3.2 The Supplier may suspend. {words}"], ["3.1 >> 3.2"], to_check: 1)
}

test "a carve-out from a cap prevails over the cap" {
  words = "Nothing in this Agreement limits the Supplier's liability under clause 2.3."
  check(
    ["2.1 Liability is capped. {words}"],
    ["2.3 >> 2.1", "2.3 >> 3.1", "2.1 ? 3.1"],
    to_check: 1,
  )
}

test "a clause that limits no other provision yields to them all" {
  words = "Nothing in this clause limits any other provision of this Agreement."
  check(["3.2 The Supplier may suspend. {words}"], ["3.1 >> 3.2", "2.1 >> 3.2"])
}

test "one that protects other things prevails, and is a reading to check if it cites a clause" {
  check(
    ["2.3 Nothing in this Agreement limits liability for fraud or under clause 3.1."],
    ["2.3 >> 2.1"],
    to_check: 1,
  )
  check(["2.3 Nothing in this clause limits liability for fraud."], ["2.3 >> 2.1", "2.3 ? 3.1"])
}
