// Checks that a clause which is said to prevail, with no "over", is the one that does.
import ./fixtures { despite_all }
import ./helpers { check, priorities, rival_words, said }

const over_all: List<Text> = [
  "{despite_all}, clause 2.1 shall prevail.",
  "Clause 2.1 shall prevail notwithstanding any other provision of this Agreement.",
  "Clause 2.1 shall prevail in the event of any conflict.",
]

test "it overrides everything, and the clause that says so gains nothing" {
  for words in over_all {
    check(["3.1 {words}"], ["2.1 >> 3.1", "2.1 >> 2.2", "3.1 ? 2.2"], to_check: 1)
  }

  check(
    ["3.1 {despite_all}, Schedule 2 prevails in the event of a conflict."],
    ["S2 >> 3.1", "S2 >> 2.1", "3.1 ? 2.1"],
    to_check: 1,
  )
}

test "it conflicts with another claim to override everything, and both are quoted" {
  rival = "{despite_all}, fraud is uncapped."
  for words in over_all {
    reworded: List<Text> = ["2.3 {rival}", "3.1 {words}"]
    check(reworded, ["2.1 xx 2.3"], to_settle: 1, to_check: 1)
    expect rival_words(reworded) == [rival, words]
  }
}

test "it overrides just what \"notwithstanding\" refers to" {
  check(
    ["3.1 Notwithstanding clause 2.1, clause 2.3 shall prevail."],
    ["2.3 >> 2.1", "3.1 ? 2.1", "2.3 ? 2.2"],
    to_check: 1,
  )
}

test "a clause that's only said to apply isn't said to prevail" {
  check(["3.1 {despite_all}, clause 2.1 shall apply to refunds."], ["3.1 >> 2.1"])
}

const winners: List<Text> = [
  "clause 2.1",
  "clauses 2.1 and 2.2",
  "the provisions of Section 2.1 (Cap)",
  "Schedule 2",
  "clause 2 (other than clause 2.2)",
]

const verbs: List<Text> = [
  "shall prevail",
  "prevails",
  "will take precedence",
  "shall in all cases have priority",
  "shall, however, control",
  "shall apply and prevail",
]

test "it reads as it would with \"over\" and what's withstood, and is a reading to check" {
  (winner, verb) = (winners[each(0..winners.size)], verbs[each(0..verbs.size)])
  for loser in ["clause 1.1", "any other provision of this Agreement", "clause 1 and Schedule 1"] {
    meant = said("{winner} shall prevail over {loser}.")
    for frame in [
      "Notwithstanding LOSER, WINNER.",
      "WINNER despite LOSER.",
      "WINNER, regardless of LOSER.",
      "LOSER notwithstanding, WINNER.",
      "Notwithstanding LOSER, WINNER in the event of any conflict.",
      "Notwithstanding LOSER, in the event of any conflict, WINNER.",
      "If there is a conflict, WINNER notwithstanding LOSER.",
      "Notwithstanding LOSER, the parties agree that WINNER for refunds.",
    ] {
      words = frame.replace("LOSER", loser).replace("WINNER", "{winner} {verb}")
      for written in [words, words.upper_ascii()] {
        expect (written, priorities(written)) == (written, "{meant}?")
      }
    }
  }
}

test "a conflict reads the same first or last, and with no sides is one with everything" {
  (winner, verb) = (winners[each(0..winners.size)], verbs[each(0..verbs.size)])
  for (conflict, loser) in [
    ("in the event of any conflict", "any other provision"),
    ("in case of conflict or inconsistency", "any other provision"),
    ("if there is any conflict", "any other provision"),
    ("to the extent of any inconsistency", "any other provision"),
    ("in any conflict between {winner} and clause 1.1", "clause 1.1"),
  ] {
    meant = said("{winner} shall prevail over {loser}.")
    for words in [
      "{conflict}, {winner} {verb}.",
      "{winner} {verb} {conflict}.",
      "{winner} {verb}, {conflict}.",
    ] {
      expect (words, priorities(words)) == (words, "{meant}?")
    }
  }
}

test "what the sentence is subject to is excepted, and a winner that's missing is listed once" {
  words = each(
    "{despite_all}, but subject to clause 2.3, clause 2.1 shall prevail.",
    "Subject to clause 2.3, clause 2.1 shall prevail in the event of any conflict.",
  )
  check(["3.1 {words}"], ["2.1 >> 2.2", "2.1 ? 2.3"], to_check: 1)
  check(["3.1 {words.replace("2.1", "2.9")}"], [], to_settle: 1, to_check: 1)
}

// README.md gives this as a known limit of the rule.
test "but that isn't excepted from a priority that's in doubt for another reason" {
  words = "Subject to clause 2.3, clause 2.1 shall prevail notwithstanding any other provision"
  expect priorities("{words}.")
    == "3.1 yields to 2.3; 2.1 overrides every other clause (except 2.3)?"
  expect priorities("{words} (other than in respect of clause 1.1).")
    == "3.1 yields to 2.3; 2.1 overrides every other clause (except 1.1)?"
}

test "other words leave \"notwithstanding\" to the clause that has it" {
  rest = each(
    "this clause shall prevail",
    "clause 2.1 shall not prevail",
    "neither clause 2.1 nor clause 2.2 shall prevail",
    "clause 2.1 governs refunds",
    "the Order Form shall prevail",
    "it shall pay unless clause 2.1 prevails",
    "it shall pay, and clause 2.1 shall prevail",
    "it pays; clause 2.1 shall prevail",
    "it pays, but the terms of clause 2.1 shall prevail",
  )
  expect priorities("{despite_all}, {rest}.") == "3.1 overrides every other clause"
  expect priorities("{despite_all}, clause 2.1 prevails over clause 2.2.")
    == "3.1 overrides every other clause; 2.1 overrides 2.2"
}

test "a conflict with something else ranks nothing" {
  rest = each("any conflict with the Order Form", "a conflict of interest", "a dispute")
  expect priorities("Clause 2.1 shall prevail in the event of {rest}.") == ""
}
