// Checks that plain wording reads as the set phrases that it stands for do.
import ./fixtures { despite_all }
import ./helpers { check, priorities, said }

test "\"the Schedules\" names them all before words of priority" {
  verdicts: List<Text> = ["2.1 >> S1", "2.1 >> S2", "2.1 ? 3.1"]
  check(["3.1 The Schedules are subject to clause 2.1."], verdicts)

  // Any link that settles a conflict is a reading to check.
  check(
    ["3.1 If clause 2.1 conflicts with the Schedules, clause 2.1 prevails."],
    verdicts,
    to_check: 1,
  )
}

test "\"except under\" and \"except in accordance with\" yield" {
  check(
    ["3.1 Except {each("under", "in accordance with")} clause 2.3, it shall pay."],
    ["2.3 >> 3.1"],
  )
}

test "wherever they come in a priority, the Schedules read as if each were named" {
  frame = each(
    "NAMED are subject to clause 2.1.",
    "NAMED shall at all times prevail over this clause.",
    "The terms of NAMED are not subject to clause 2.1.",
    "NAMED (other than Schedule 2) override clause 2.1.",
    "Clause 2.2 and NAMED are subject to clause 2.1.",
    "NAMED and clause 2.2 are subject to clause 2.1.",
    "If it is late, NAMED are subject to clause 2.1.",
    "It shall pay, and NAMED are subject to clause 2.1.",
    "Subject to clause 1.1, NAMED prevail over clause 2.1.",
    "NAMED are subject to:\n(a) clause 2.1; and\n(b) clause 2.2.",
    "NAMED do not apply to refunds.",
    "Neither clause 2.1 nor NAMED shall apply to refunds.",
    "NAMED notwithstanding, it shall pay.",
    "Its duties under NAMED are subject to clause 2.1.",
    "If NAMED conflict with clause 2.1, clause 2.1 prevails.",
    "If clause 2.1 conflicts with NAMED, NAMED prevail.",
    "If clause 2.1 and NAMED conflict, the former prevails.",
    "In any conflict between clause 2.1 and NAMED, clause 2.1 prevails.",
    "NAMED shall prevail in the event of any conflict.",
    "Notwithstanding clause 2.1, NAMED shall prevail.",
  )
  meant = priorities(frame.replace("NAMED", "Schedules 1 to 2"))
  for named in ["the Schedules", "the Schedules to this Agreement"] {
    words = frame.replace("NAMED", named)
    for written in [words, words.upper_ascii()] {
      expect meant != "" and (written, priorities(written)) == (written, meant)
    }
  }
}

test "as a subject too, they leave out the one that they're ranked against" {
  expect said("The {each("", "other ")}Schedules are subject to Schedule 2.")
    == "Schedule 1 yields to Schedule 2"
}

test "they're no side of a conflict that this Agreement wins, or that an order settles" {
  order =
    "If the clauses conflict with the Schedules, the clauses prevail, save that clause 9 prevails."
  expect said(order) == "3.1 mentions 9; Order: the clauses, then the Schedules?"

  words =
    "If this Agreement or the Schedules conflict with the Order Form, this Agreement prevails."
  expect said(words) == ""
}

test "each way to say \"except as provided in\" reads as that does" {
  phrase =
    each("except under", "except in accordance with", "save under", "save in accordance with")
  cited = each("clause 2.3", "clauses 2.2 and 2.3", "the Schedules", "this Agreement", "clause 9")
  for frame in [
    "PHRASE, it shall pay.",
    "It shall not assign PHRASE.",
    "It shall pay (PHRASE).",
    "It shall pay under clause 1.1, PHRASE.",
    "It shall not assign this Agreement PHRASE.",
    "Subject to clause 1.1, PHRASE, it shall pay.",
    "Clause 1.1 applies PHRASE.",
    "{despite_all}, PHRASE, it shall pay.",
    "Notwithstanding clause 2 (PHRASE), it shall pay.",
    "Nothing in this Agreement limits liability PHRASE.",
  ] {
    words = frame.replace("PHRASE", "{phrase} {cited}")
    meant = said(frame.replace("PHRASE", "except as provided in {cited}"))
    expect (words, said(words)) == (words, meant)
  }
}

test "but a part of what a clause yields to is still excepted by it" {
  check(
    ["3.1 Subject to clause 2 (except under clause 2.3), it shall pay."],
    ["2.1 >> 3.1", "2.3 ? 3.1"],
  )
}
