import ../contract/fixtures { order_opening, scheduled }
import ./helpers { orders_in }

// In each, UPPER prevails over LOWER.
const frames: List<Text> = [
  "UPPER take precedence over LOWER.",
  "Subject to clause 2.2, UPPER shall, in any conflict, prevail over LOWER.",
  "LOWER are subject to UPPER.",
  "UPPER apply notwithstanding anything in LOWER.",
  "Nothing in LOWER shall override UPPER.",
  "UPPER prevail to the extent of any inconsistency with LOWER.",
  "If there is any inconsistency between UPPER and LOWER, UPPER prevails.",
  "If there is any conflict or ambiguity between LOWER and UPPER then UPPER shall prevail.",
  "In a conflict between the terms of LOWER and those of UPPER the terms of UPPER shall govern.",
  "If LOWER conflict with UPPER, UPPER prevails.",
  "To the extent that UPPER are inconsistent with LOWER then, subject to clause 2.2, UPPER control.",
  "Where UPPER and LOWER conflict, UPPER prevail.",
  "In the event of a conflict with LOWER, UPPER prevail.",
  "UPPER shall prevail in any conflict between UPPER and LOWER.",
  "{order_opening} UPPER prevail over LOWER.",
]

fn orders_with(frame: Str, upper: Str, lower: Str) -> List<Text> {
  orders_in(scheduled(frame.replace("UPPER", upper).replace("LOWER", lower)))
}

test "a sentence that ranks the body against schedules is an order, whichever way round" {
  (body, schedules, tiers) = each(
    ("the clauses", "the Schedules", ("clauses", "Schedules")),
    ("the clauses", "Schedule 1", ("clauses", "Schedule 1")),
    ("the body of this Agreement", "Schedules 1 and 3", ("clauses", "Schedule 1, Schedule 3")),
    ("this Agreement", "the Schedules", ("clauses", "Schedules")),
    ("this Agreement", "any Exhibit hereto", ("clauses", "Exhibits")),
    ("the clauses (other than clause 2.2)", "the Schedules", ("clauses, -2.2", "Schedules")),
  )
  for frame in frames {
    expect (frame, orders_with(frame, body, schedules)) == (frame, ["{tiers.0} > {tiers.1}"])
    expect (frame, orders_with(frame, schedules, body)) == (frame, ["{tiers.1} > {tiers.0}"])
  }
}

test "any other two sides make no order" {
  (one, other) = each(
    ("Schedule 2", "Schedule 1"),
    ("this Agreement", "Schedule 1"),
    ("all other clauses", "Schedule 1"),
    ("clause 2.1", "the Schedules"),
    ("the clauses", "the Order Form"),
    ("the clauses", "any form signed under Schedule 1"),
    ("the clauses of the Lease", "the Schedules"),
    ("any claim under this Agreement", "the Schedules"),
  )
  for frame in frames[..frames.size - 1] {
    expect (frame, orders_with(frame, one, other) + orders_with(frame, other, one)) == (frame, [])
  }
}

test "nor does a sentence that denies it, or is about another conflict" {
  words = each(
    "The clauses do not prevail over the Schedules.",
    "If the clauses conflict with Schedule 1, Schedule 1 shall not prevail.",
    "If the Order Form conflicts with this Agreement or the Schedules, this Agreement prevails.",
    "If the clauses conflict with Schedule 1, the Order Form prevails.",
    "If the clauses conflict with Schedule 1, Schedule 1 prevails over the Order Form.",
    "Subject to the Schedules, the Supplier shall pay.",
  )
  expect orders_in(scheduled(words)) == []
}

test "the winner may point back to a side, whose exception it keeps" {
  start = "If the clauses conflict with any Schedule (other than Schedule 2),"
  expect orders_in(scheduled("{start} that Schedule prevails."))
    == ["Schedules, -Schedule 2 > clauses"]
  expect orders_in(scheduled("{start} the latter prevails."))
    == ["Schedules, -Schedule 2 > clauses?"]
  expect orders_in(
    scheduled("In a conflict between the clauses and Schedule 1, the former prevails.")
  ) == ["clauses > Schedule 1?"]
}

test "an exception that isn't read makes it a reading to check" {
  words = each(
    "The clauses prevail over the Schedules unless one says otherwise.",
    "Except as provided in Schedule 2, the clauses prevail over the Schedules.",
  )
  expect orders_in(scheduled(words)) == ["clauses > Schedules?"]
}

test "a short order isn't taken for its clause's heading" {
  words = each(
    "The clauses prevail over the Schedules. Both bind the parties.",
    "The clauses override the Schedules. Both bind the parties.",
    "The clauses take precedence over the Schedules\n",
    "Precedence of Schedules. The clauses take precedence over the Schedules.",
  )
  expect orders_in(scheduled(words)) == ["clauses > Schedules"]
}
