// Checks that a list goes on after an example in brackets.
import ./fixtures { capped, despite_all, indemnity, licence }
import ./helpers { check, contract_of, priorities, said }
import ./review { Review }

test "a list goes on after an example" {
  check([indemnity], ["1.1 >> 2.1", "3.1 >> 2.1", "3.2 >> 2.1"], text: capped)
}

test "a circle through its later clause is listed" {
  charges = "1.1 Subject to clause 2.1, the Customer shall pay."
  check([indemnity, charges], ["1.1 xx 2.1"], to_settle: 1, text: capped)
}

test "an exception in the example's brackets counts" {
  list = "clause 3 (including clause 3.2 but not clause 3.1) and clause 1.1"
  check(
    ["2.1 Notwithstanding {list}, it shall indemnify."],
    ["2.1 >> 3.2", "2.1 >> 1.1", "2.1 ? 3.1"],
    text: capped,
  )
}

test "the list stops short of a clause that begins a new statement" {
  rest = "clause 3 (including clause 3.2) and clause 1.1 applies to refunds"
  check(["2.1 It shall indemnify subject to {rest}."], ["3.2 >> 2.1", "1.1 ? 2.1"], text: capped)
}

// In each, EXAMPLE is where brackets may come.
const sentences: List<Text> = [
  "Subject to clause 2EXAMPLE and Schedule 1, it shall pay.",
  "Subject to Schedules 1EXAMPLE and 2, it shall pay.",
  "Subject to clause 2 (Liability)EXAMPLE or the limits in clause 1.1, it shall pay.",
  "Subject to clause 2 (other than clause 2.3)EXAMPLE and clause 1.1, it shall pay.",
  "Subject to clause 2 of this AgreementEXAMPLE and clause 1.1, it shall pay.",
  "Subject to clause 2EXAMPLE of this Agreement and clause 1.1, it shall pay.",
  "Subject to clause 2EXAMPLE above and clause 1.1, it shall pay.",
  "Subject to clause 1EXAMPLE, clause 2EXAMPLE, it shall pay.",
  "Subject to clause 2EXAMPLE and the other terms of this Agreement, it shall pay.",
  "Subject to clause 2EXAMPLE and the Schedules, it shall pay.",
  "Subject to clause 2EXAMPLE as well as clause 1.1, it shall pay.",
  "Subject to clause 2EXAMPLE, clause 1.1 applies.",
  "Subject to clause 2EXAMPLE, and clause 1.1EXAMPLE applies.",
  "It shall pay subject to clause 2EXAMPLE and clause 1.1EXAMPLE shall apply to refunds.",
  "It shall pay subject to clause 2EXAMPLE and Schedule 1EXAMPLE and clause 1.1 applies.",
  "It is subject to:\n(a) clause 2EXAMPLE and clause 1.1; and\n(b) Schedule 1.",
  "{despite_all} (other than clause 2EXAMPLE and clause 1.1), it shall pay.",
  "Nothing in this clause limits its rights under clause 2EXAMPLE or clause 1.1.",
  "The order of precedence is:\n(a) clause 2EXAMPLE and Schedule 1; and\n(b) Schedule 2.",
  "The order of precedence is:\n(a) Schedule 2; and\n(b) the clausesEXAMPLE and Schedule 1.",
  "The order of precedence is:\n(a) this AgreementEXAMPLE and Schedule 1; and\n(b) Schedule 2.",
  "The clausesEXAMPLE and Schedule 1 prevail over Schedule 2.",
]

test "wherever a list comes, it ranks what it does without its examples" {
  example = each(" (including clause 2.1)", " (such as the caps in clauses 2.1 and 2.2)")
  for sentence in sentences {
    words = sentence.replace("EXAMPLE", example)
    for written in [words, words.upper_ascii()] {
      expect (written, priorities(written))
        == (written, priorities(sentence.replace("EXAMPLE", "")))
    }
  }
}

test "a number that's missing is listed once, as an example, an exception or a later clause" {
  list = each(
    "clause 2 (including clause 9) and clause 1.1",
    "clause 2 (including clause 2.1 but not clause 9) and Schedule 1",
    "clauses 2 (including clause 2.1) and 9",
    "the Schedules (including clause 9) and clause 1.1",
  )
  for words in [
    "Subject to {list}, it shall pay.",
    "It shall pay under {list}.",
    "{despite_all} (other than {list}), it shall pay.",
    "The order of precedence is:\n(a) {list}; and\n(b) the clauses.",
  ] {
    review = Review(contract_of(licence(["3.1 {words}"])))
    expect (words, review.dead_ends.map(it => it.missing) + review.gaps.map(it => it.missing))
      == (words, [["9"]])
  }
}

test "general wording names its example, and so doesn't give way for it" {
  cap = "2.1 Subject to clause 3.1, liability is capped."
  words = "3.1 Subject to this Agreement (including clause 2.1) and clause 1.1, it shall pay."
  check([cap, words], ["2.1 xx 3.1", "1.1 >> 3.1"], to_settle: 1)
}

test "a list that's only mentioned mentions its examples too" {
  expect said("It shall pay under clause 2 (including Schedule 1) and clause 1.1.")
    == "3.1 mentions 2, 1.1 and Schedule 1"
}

test "exceptions count in an example's brackets and in the next, together" {
  brackets = "(such as clause 2.1 but not clause 2.2) above (other than clause 2.3)"
  expect said("Subject to clause 2 {brackets} and clause 1.1, it shall pay.")
    == "3.1 yields to 2 and 1.1 (except 2.2 and 2.3)"
}

test "a list of exceptions goes on too, and excepts its examples" {
  list = "clause 2 (including Schedule 1) and clause 1.1"
  check(
    ["3.1 {despite_all} (other than {list}), it shall pay."],
    ["3.1 ? 2.1", "3.1 ? S1", "3.1 ? 1.1", "3.1 >> S2"],
  )
}

test "a roundabout exception counts, and is a reading to check" {
  list = "clause 2 (including clause 2.1 but not in respect of clause 2.3) and clause 1.1"
  expect said("Subject to {list}, it shall pay.") == "3.1 yields to 2 and 1.1 (except 2.3)?"
}

test "brackets that say more end the list, as a reading to check, and are still read" {
  for (more, read) in [
    (", which is subject to clause 2.3", "3.1 yields to 2?; 3.1 yields to 2.3"),
    (", but clause 3.2 shall not apply", "3.1 yields to 2?; 3.1 overrides 3.2"),
    (") (except under clause 3.2", "3.1 yields to 2?; 3.1 yields to 3.2"),
    ("; but not clause 2.3", "3.1 yields to 2 (except 2.3)?"),
  ] {
    words = "Subject to clause 2 (including clause 2.1{more}) and clause 1.1, it shall pay."
    expect (words, priorities(words)) == (words, read)
  }
}

test "a range may have an example, and the group after it an exception" {
  list = "clauses 1.1 to 2.2 (such as clause 2.1) and the Schedules (other than Schedule 2)"
  check(
    ["3.1 Notwithstanding {list}, it shall pay."],
    ["3.1 >> 1.1", "3.1 >> 2.1", "3.1 >> 2.2", "3.1 >> S1", "3.1 ? 2.3", "3.1 ? S2"],
  )
}

test "a tier goes on after an example, whose exception falls to a later tier" {
  first = "clause 2 (including clause 2.1 but not clause 2.3) and Schedule 2"
  items = "(a) {first}; (b) Schedule 1; and (c) the clauses"
  check(
    ["3.2 The following order of precedence applies: {items}."],
    ["2.1 > S1", "S2 > S1", "S1 > 2.3", "2.1 > 2.3", "2.1 ? S2"],
  )
}
