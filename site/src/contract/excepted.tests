// Checks that a clause which is expressly excepted isn't ranked, however that's put.
import ./licence { check, despite_all }

test "an exception counts after \"including\", across an aside, and in the words \"aside from\"" {
  for rest in [
    "(including clause 2.1 but excluding clause 2.3)",
    "other than, for the avoidance of doubt, clause 2.3",
  ] {
    check(["3.1 {despite_all} {rest}, it shall pay."], ["3.1 >> 2.1", "3.1 >> 2.2", "3.1 ? 2.3"])
  }

  for rest in [
    " (including clause 2.1 but not clause 2.3)",
    ", excluding, however, clause 2.3",
    " (aside from clause 2.3)",
  ] {
    check(
      ["3.1 Subject to clause 2{rest}, it shall pay."],
      ["2.1 >> 3.1", "2.2 >> 3.1", "3.1 ? 2.3"],
    )
  }
}

test "it counts in a tier of an order too" {
  items = "(a) the Schedules (including Schedule 2 but excluding Schedule 1); and\n(b) the clauses."
  check(["3.1 The following order of precedence applies:\n{items}"], ["S2 > 2.1", "S1 ? 2.1"])
}
