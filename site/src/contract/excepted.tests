// Checks that a clause which is expressly excepted isn't ranked, however that's put.
import ./contract { summary }
import ./fixtures { despite_all, ending_in, licence }
import ./helpers { check, contract_of, is_over, ranked, said }
import ./review { Review }

test "an exception counts after \"including\", across an aside, and in the words \"aside from\"" {
  for rest in [
    "(including clause 2.1 but excluding clause 2.3)",
    "other than, for the avoidance of doubt, clause 2.3",
  ] {
    check(["3.1 {despite_all} {rest}, it shall pay."], ["3.1 >> 2.1", "3.1 >> 2.2", "3.1 ? 2.3"])
  }

  for rest in [
    " (including clause 2.1 but not clause 2.3)",
    ", excluding, however, clause 2.3",
    " (aside from clause 2.3)",
  ] {
    check(
      ["3.1 Subject to clause 2{rest}, it shall pay."],
      ["2.1 >> 3.1", "2.2 >> 3.1", "3.1 ? 2.3"],
    )
  }
}

test "it counts in a tier of an order too" {
  items = "(a) the Schedules (including Schedule 2 but excluding Schedule 1); and\n(b) the clauses."
  check(["3.1 The following order of precedence applies:\n{items}"], ["S2 > 2.1", "S1 ? 2.1"])
}

const excepting: List<Text> = [
  "other than", "excluding", "but excluding", "but not", "and not", "except for", "aside from",
  "apart from", "with the exception of",
]

const asides: List<Text> = [" ", ", however, ", ", for the avoidance of doubt, ", " in each case "]

// In each, EXCEPT is an exception, and EXAMPLE is a clause that isn't excepted.
const placings: List<Text> = [
  " (EXCEPT)",
  ", EXCEPT",
  ", however, EXCEPT",
  " (for the avoidance of doubt, EXCEPT)",
  " (including EXAMPLE EXCEPT)",
  " (including, without limitation, EXAMPLE, EXCEPT)",
  " (including but not limited to the cap, EXCEPT)",
  " (including EXAMPLE) EXCEPT",
  " (including EXAMPLE) (EXCEPT)",
  ", including EXAMPLE EXCEPT",
  ", including EXAMPLE, EXCEPT",
]

fn exceptions(words: Str, aside: Str, example: Str, excepted: Str) -> List<Text> {
  placings.map(it => it.replace("EXCEPT", "{words}{aside}{excepted}").replace("EXAMPLE", example))
}

test "wherever an exception comes, a link ranks all but what it excepts" {
  (words, aside) = (excepting[each(0..excepting.size)], asides[each(0..asides.size)])
  for exception in exceptions(words, aside, "clause 2.1", "clause 2.3") {
    for (frame, sign) in [
      ("{despite_all}REST, it shall pay.", "<<"),
      ("Subject to clause 2REST, it shall pay.", ">>"),
      ("This clause prevails over clauses 2.1 to 2.3REST.", "<<"),
    ] {
      check(
        ["3.1 {frame.replace("REST", exception)}"],
        ["2.1 {sign} 3.1", "2.2 {sign} 3.1", "2.3 ? 3.1"],
      )
    }
  }
}

test "and so does a tier, in a list or a sentence" {
  (words, aside) = (excepting[each(0..excepting.size)], asides[each(0..asides.size)])
  for exception in exceptions(words, aside, "Schedule 2", "Schedule 1") {
    for frame in [
      "The order of precedence is:\n(a) the clauses; and\n(b) the SchedulesREST.",
      "The order of precedence is: the clauses, and the SchedulesREST.",
      "The clauses prevail over the SchedulesREST.",
    ] {
      check(["3.1 {frame.replace("REST", exception)}"], ["2.1 > S2", "2.1 ? S1"])
    }
  }
}

test "a number that's missing is listed once, as an example or an exception" {
  (example, excepted) = each(("Schedule 9", "Schedule 1"), ("Schedule 2", "Schedule 9"))
  rest = "(including {example} but not {excepted})"
  for words in ["{despite_all} {rest}, pay.", "The clauses prevail over the Schedules {rest}."] {
    review = Review(contract_of(licence(["3.1 {words}"])))
    expect review.dead_ends.map(it => it.missing) + review.gaps.map(it => it.missing)
      == [["Schedule 9"]]
  }
}

test "words that only look like one except nothing" {
  rest = each(
    " (including but not limited to clause 2.3), it shall pay",
    " (including, but not limited to, clause 2.3), it shall pay",
    ", including clause 2.1, clause 1 (other than clause 2.3) applies",
    " (including clause 2.1), it shall obey clause 1 but not clause 2.3",
  )
  check(["3.1 Subject to clause 2{rest}."], ["2.3 >> 3.1"])
}

test "\"exclusive of\" makes an exception" {
  expect ranked("Subject to clause 2 (exclusive of clause 2.1), the Supplier shall pay.")
    == "under 2 2.2 2.3"
}

test "an exception neither cuts its list short nor is lost" {
  expect ranked(
    "Subject to clause 2 (other than clause 2.3) and clause 1.1, the Supplier shall pay."
  ) == "under 1.1 2 2.1 2.2"

  words = "Subject to Section 2 (other than Section 2.3 thereof), the Supplier shall pay."
  expect ranked(words) == "under 2 2.1 2.2"
  expect contract_of(ending_in(words)).links.map(link => summary(link.reading))
    == ["3.1 yields to 2 (except 2.3)"]
}

test "a clause that's excepted in roundabout words is excepted" {
  expect said("Subject to clause 2 (other than clause 2.1 and, for fraud, clause 2.2), pay.")
    == "3.1 yields to 2 (except 2.1 and 2.2)?; 3.1 mentions 2.2"
  expect ranked("Subject to clause 2 (other than in respect of clause 2.1), pay.")
    == "under 2 2.2 2.3"
}

test "an exception from a range makes no circle" {
  expect ranked("Despite clauses 2.1 to 2.3 (except as provided in clause 2.2), pay.")
    == "under 2.2, over 2.1 2.3"
}

test "what's excepted from a subject can be its object" {
  expect said("Clause 2 (other than clause 2.3) is subject to clause 2.3.") == "2 yields to 2.3"
}

test "an exception that may be about something else is a reading to check" {
  expect said("Despite any other provision, it may not stop other than under clause 2.")
    == "3.1 overrides every other clause (except 2)?; 3.1 mentions 2"
}

test "however a clause is excepted, it's spared, the rest aren't, and there's nothing to settle" {
  whole =
    each("clause 2", "clauses 2.1 to 2.3", "any other provision", "this Agreement to the contrary")
  exception = each(
    "other than in respect of clause 2.2",
    "except for the Supplier's duties in clause 2.2",
    "but not, for the avoidance of doubt, clause 2.2",
    "other than clause 1.1 and, for fraud, clause 2.2",
    "except as provided in clause 2.2",
    "clause 2.2 excepted",
  )
  read = contract_of(ending_in("Despite {whole} ({exception}), pay."))
  expect ["2.1", "2.2", "2.3"].filter(label => is_over(read, "3.1", label)) == ["2.1", "2.3"]
  expect Review(read).problem_count() == 0
}

test "an exception from one side of a statement takes nothing from the other" {
  whole = each("Clause 2", "Clauses 2.1 to 2.3", "This Agreement")
  parts: List<Text> = ["2.1", "2.2", "2.3"]
  part = parts[each(0..3)]
  (verb, is_above) = each(("be subject to", false), ("prevail over", true))
  read = contract_of(ending_in("{whole} (other than clause {part}) shall {verb} clause {part}."))
  for other in parts.filter(label => label != part) {
    expect (is_over(read, other, part), is_over(read, part, other)) == (is_above, not is_above)
  }
}
