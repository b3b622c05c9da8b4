// Checks the orders that put one schedule above the clauses, and the rest below.
import ./helpers { check, said }

test "Schedule 2 is above the clauses and Schedule 1 below, with no conflict" {
  words = each(
    "Schedule 2 prevails over the clauses, and the clauses prevail over the other Schedules.",
    "Schedule 2 prevails over the clauses. The clauses prevail over the other Schedules.",
    "If there is a conflict between the clauses and the Schedules, the clauses prevail, save that Schedule 2 shall prevail over the clauses.",
    "If these conflict, a term contained in a document higher in the list shall have priority:\n(a) Schedule 2;\n(b) the clauses; and\n(c) Schedule 1.",
  )
  check(["3.1 {words}"], ["S2 > 2.1", "2.1 > S1"])
}

test "two clauses whose orders disagree still conflict" {
  check(
    ["3.1 Schedule 2 prevails over the clauses.", "3.2 The clauses prevail over the Schedules."],
    ["S2 x 2.1"],
    to_settle: 1,
  )
}

// In each, UPPER prevails over LOWER.
const frames: List<Text> = [
  "UPPER shall prevail over LOWER",
  "LOWER shall be subject to UPPER",
  "nothing in LOWER shall override UPPER",
  "if there is a conflict between LOWER and UPPER, UPPER shall prevail",
]

fn stated(frame: Str, upper: Str, lower: Str) -> Text {
  frame.replace("UPPER", upper).replace("LOWER", lower)
}

fn capitalized(words: Str) -> Text { words[..1].upper_ascii() + words[1..] }

test "a clause that sets one schedule apart ranks it and the rest on opposite sides" {
  (first, second) = (frames[each(0..frames.size)], frames[each(0..frames.size)])
  for is_raised in [true, false] {
    side = if is_raised { ["Schedule 2", "the clauses"] } else { ["the clauses", "Schedule 2"] }
    rest = if is_raised { ["the clauses", "REST"] } else { ["REST", "the clauses"] }
    (one, general) = (stated(first, side[0], side[1]), stated(second, rest[0], rest[1]))
    (others, all) =
      (general.replace("REST", "the other Schedules"), general.replace("REST", "the Schedules"))
    for words in [
      "{one}, and {others}.",
      "{one}; {others.replace("other", "remaining")}.",
      "{one}. {capitalized(others)}.",
      "as follows:\n(a) {one}; and\n(b) {others}.",
      "{all}, save that {one}.",
      "{all}; except that {one}.",
      "{all}. Save that {one}.",
    ] {
      check(
        ["3.1 {capitalized(words)}"],
        if is_raised { ["S2 > 2.1", "2.1 > S1"] } else { ["2.1 > S2", "S1 > 2.1"] },
      )
    }
  }
}

test "a link or a list may be what ranked it, or what it's saved from" {
  expect said("Schedule 2 prevails over clause 2.1. The clauses prevail over the other Schedules.")
    == "Schedule 2 overrides 2.1; Order: the clauses, then the Schedules (except Schedule 2)"

  list = "The order of precedence is:\n(a) the clauses; and\n(b) the Schedules"
  check(["3.1 {list}, save that Schedule 2 prevails over the clauses."], ["S2 > 2.1", "2.1 > S1"])
  check(
    ["3.1 Schedule 2 prevails over the clauses. {list.replace("the Sch", "the other Sch")}."],
    ["S2 > 2.1", "2.1 > S1"],
  )
}

test "a schedule that's only mentioned, or is ranked by another clause, isn't left out" {
  others = "The clauses prevail over the other Schedules."
  check(["3.1 Schedule 2 is attached. {others}"], ["2.1 > S2"])
  check(["3.1 Schedule 2 prevails over the clauses.", "3.2 {others}"], ["S2 x 2.1"], to_settle: 1)
}

test "an order before any other \"save that\" is kept, as a reading to check" {
  frame = frames[each(0..frames.size)]
  words =
    "{stated(frame, "the clauses", "the Schedules")}, save that the Order Form may say otherwise."
  check(["3.1 {capitalized(words)}"], ["2.1 > S1", "2.1 > S2"], to_check: 1)
}

test "a list is an order wherever it says that what's higher in it has priority" {
  rule = each(
    "a term in a document higher in the list shall have priority",
    "a term higher in this list prevails over one lower in the list",
    "the one that is higher up the following list takes precedence",
    "a document listed higher shall prevail",
    "a term lower in the list is subject to one higher in the list",
  )
  list = each(
    "\n(a) Schedule 2;\n(b) the clauses; and\n(c) Schedule 1.",
    " Schedule 2; the clauses; and Schedule 1.",
  )
  for words in [
    "If these conflict, {rule}:{list}",
    "This Agreement consists of:{list}\nIf they conflict, {rule}.",
  ] {
    check(["3.1 {words}"], ["S2 > 2.1", "2.1 > S1"])
  }

  check(["3.1 If the documents in clause 1.1 conflict, {rule}."], ["S2 ? 2.1"], to_check: 1)
}

test "the list may be in the clause before, and is only one order" {
  (list, rule) =
    ("\n(a) Schedule 2; and\n(b) the clauses.", "a term higher in the list has priority.")
  for words in [
    "It consists of:{list}\n3.1A If the documents in clause 3.1 conflict, {rule}",
    "The order of precedence is:{list}\nIf they conflict, {rule}",
  ] {
    expect said(words).ends_with("Order: Schedule 2, then the clauses")
      and said(words).count("Order") == 1
  }
}

test "but not if that's denied, or isn't about priority" {
  rule = each(
    "A term higher in the list shall not have priority",
    "No term higher in the list has priority",
    "A term lower in the list prevails over one higher in the list",
    "A document higher in the list shall be signed first",
  )
  expect not said("{rule}:\n(a) Schedule 2; and\n(b) the clauses.").contains("Order")
  expect said("Creditors higher in the list have priority for payment.") == ""
}
