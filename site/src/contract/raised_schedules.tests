// Checks the orders that put one schedule above the clauses, and the rest below.
import ./licence { check }

test "Schedule 2 is above the clauses and Schedule 1 below, with no conflict" {
  words = each(
    "Schedule 2 prevails over the clauses, and the clauses prevail over the other Schedules.",
    "Schedule 2 prevails over the clauses. The clauses prevail over the other Schedules.",
    "If there is a conflict between the clauses and the Schedules, the clauses prevail, save that Schedule 2 shall prevail over the clauses.",
    "If these conflict, a term contained in a document higher in the list shall have priority:\n(a) Schedule 2;\n(b) the clauses; and\n(c) Schedule 1.",
  )
  check(["3.1 {words}"], ["S2 > 2.1", "2.1 > S1"])
}

test "two clauses whose orders disagree still conflict" {
  check(
    ["3.1 Schedule 2 prevails over the clauses.", "3.2 The clauses prevail over the Schedules."],
    ["S2 x 2.1"],
    to_settle: 1,
  )
}
