// Checks "the Schedules" in a link, before words of priority and after them.
import ./fixtures { scheduled }
import ./helpers { check, contract_of, links_in, priorities, said }
import ./review { Review }

test "after words of priority, the Schedules read as if each were named" {
  frame = each(
    "Subject to NAMED, the Supplier shall pay.",
    "Notwithstanding anything in NAMED the Supplier shall pay.",
    "Subject to clause 2.1 and NAMED, it shall pay.",
    "Subject to clause 2.1, NAMED and clause 1.1, it shall pay.",
    "Subject to NAMED (other than Schedule 2), it shall pay.",
    "Despite any other provision (other than NAMED), it shall pay.",
    "Clause 2.1 prevails over NAMED.",
    "Clause 2.1 does not apply to NAMED.",
    "Nothing in NAMED shall limit clause 2.1.",
    "Unless NAMED provide otherwise, it shall pay.",
    "Payment is subject to:\n(a) clause 2.1; and\n(b) NAMED.",
    "Without prejudice to NAMED, it shall pay.",
  )
  named = each("the Schedules", "the other Schedules", "the Schedules to this Agreement")
  expect links_in(scheduled(frame.replace("NAMED", named)))
    == links_in(scheduled(frame.replace("NAMED", "Schedules 1 to 3")))
}

test "anywhere else, or where they're something else, they name nothing" {
  words = each(
    "The Schedules form part of this Agreement.",
    "This Agreement, excluding the Schedules, is public.",
    "Subject to the schedules published each week, it shall deliver.",
    "Subject to the Schedules to the Order Form, it shall pay.",
    "Subject to the Schedules of Rates, it shall pay.",
    "Subject to the Schedules that concern data, it shall pay.",
  )
  expect links_in(scheduled(words)) == []
}

test "a list stops short of them where they begin a new statement" {
  words = each(
    "Subject to clause 2.1, the Schedules form part of it.",
    "Subject to clause 2.1, the Schedules and the Annexes form part of it.",
    "Subject to clause 2.1, the Schedules, which are attached, form part of it.",
    "It is subject to clause 2.1 and the Schedules form part of it.",
  )
  expect links_in(scheduled(words)) == ["3.1 yields to 2.1"]
}

test "the other Schedules leave out the one that they're ranked against" {
  expect links_in(scheduled("Schedule 2 prevails over the other Schedules."))
    == ["Schedule 2 overrides Schedule 1 and Schedule 3"]
  expect links_in(scheduled("Pay.").replace("Backups", "Despite the other Schedules, backups"))
    == ["Schedule 2 para 2 overrides Schedule 1 and Schedule 3"]
}

test "each kind is named apart, and one that the contract lacks is a reference to nothing" {
  text = scheduled("Subject to the Exhibits and Annexes, pay.") + "\nExhibit A Forms\n1. Sign."
  expect links_in(text) == ["3.1 yields to Exhibit A and Annexes"]
  expect Review(contract_of(text)).dead_ends.map(it => it.missing) == [["Annexes"]]
}

test "\"the Schedules\" names them all before words of priority" {
  verdicts: List<Text> = ["2.1 >> S1", "2.1 >> S2", "2.1 ? 3.1"]
  check(["3.1 The Schedules are subject to clause 2.1."], verdicts)

  // Any link that settles a conflict is a reading to check.
  check(
    ["3.1 If clause 2.1 conflicts with the Schedules, clause 2.1 prevails."],
    verdicts,
    to_check: 1,
  )
}

test "wherever they come in a priority, the Schedules read as if each were named" {
  frame = each(
    "NAMED are subject to clause 2.1.",
    "NAMED shall at all times prevail over this clause.",
    "The terms of NAMED are not subject to clause 2.1.",
    "NAMED (other than Schedule 2) override clause 2.1.",
    "Clause 2.2 and NAMED are subject to clause 2.1.",
    "NAMED and clause 2.2 are subject to clause 2.1.",
    "If it is late, NAMED are subject to clause 2.1.",
    "It shall pay, and NAMED are subject to clause 2.1.",
    "Subject to clause 1.1, NAMED prevail over clause 2.1.",
    "NAMED are subject to:\n(a) clause 2.1; and\n(b) clause 2.2.",
    "NAMED do not apply to refunds.",
    "Neither clause 2.1 nor NAMED shall apply to refunds.",
    "NAMED notwithstanding, it shall pay.",
    "Its duties under NAMED are subject to clause 2.1.",
    "If NAMED conflict with clause 2.1, clause 2.1 prevails.",
    "If clause 2.1 conflicts with NAMED, NAMED prevail.",
    "If clause 2.1 and NAMED conflict, the former prevails.",
    "In any conflict between clause 2.1 and NAMED, clause 2.1 prevails.",
    "NAMED shall prevail in the event of any conflict.",
    "Notwithstanding clause 2.1, NAMED shall prevail.",
  )
  meant = priorities(frame.replace("NAMED", "Schedules 1 to 2"))
  for named in ["the Schedules", "the Schedules to this Agreement"] {
    words = frame.replace("NAMED", named)
    for written in [words, words.upper_ascii()] {
      expect meant != "" and (written, priorities(written)) == (written, meant)
    }
  }
}

test "as a subject too, they leave out the one that they're ranked against" {
  expect said("The {each("", "other ")}Schedules are subject to Schedule 2.")
    == "Schedule 1 yields to Schedule 2"
}

test "they're no side of a conflict that this Agreement wins, or that an order settles" {
  order =
    "If the clauses conflict with the Schedules, the clauses prevail, save that clause 9 prevails."
  expect said(order) == "3.1 mentions 9; Order: the clauses, then the Schedules?"

  words =
    "If this Agreement or the Schedules conflict with the Order Form, this Agreement prevails."
  expect said(words) == ""
}
