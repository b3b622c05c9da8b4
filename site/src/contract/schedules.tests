// "The Schedules" in a link, in clause 3.1 of a contract that has three.
import ./fixtures { scheduled }
import ./helpers { contract_of, links_in }
import ./review { Review }

test "after words of priority, the Schedules read as if each were named" {
  frame = each(
    "Subject to NAMED, the Supplier shall pay.",
    "Notwithstanding anything in NAMED the Supplier shall pay.",
    "Subject to clause 2.1 and NAMED, it shall pay.",
    "Subject to clause 2.1, NAMED and clause 1.1, it shall pay.",
    "Subject to NAMED (other than Schedule 2), it shall pay.",
    "Despite any other provision (other than NAMED), it shall pay.",
    "Clause 2.1 prevails over NAMED.",
    "Clause 2.1 does not apply to NAMED.",
    "Nothing in NAMED shall limit clause 2.1.",
    "Unless NAMED provide otherwise, it shall pay.",
    "Payment is subject to:\n(a) clause 2.1; and\n(b) NAMED.",
    "Without prejudice to NAMED, it shall pay.",
  )
  named = each("the Schedules", "the other Schedules", "the Schedules to this Agreement")
  expect links_in(scheduled(frame.replace("NAMED", named)))
    == links_in(scheduled(frame.replace("NAMED", "Schedules 1 to 3")))
}

test "anywhere else, or where they're something else, they name nothing" {
  words = each(
    "The Schedules form part of this Agreement.",
    "This Agreement, excluding the Schedules, is public.",
    "Subject to the schedules published each week, it shall deliver.",
    "Subject to the Schedules to the Order Form, it shall pay.",
    "Subject to the Schedules of Rates, it shall pay.",
    "Subject to the Schedules that concern data, it shall pay.",
  )
  expect links_in(scheduled(words)) == []
}

test "a list stops short of them where they begin a new statement" {
  words = each(
    "Subject to clause 2.1, the Schedules form part of it.",
    "Subject to clause 2.1, the Schedules and the Annexes form part of it.",
    "Subject to clause 2.1, the Schedules, which are attached, form part of it.",
    "It is subject to clause 2.1 and the Schedules form part of it.",
  )
  expect links_in(scheduled(words)) == ["3.1 yields to 2.1"]
}

test "the other Schedules leave out the one that they're ranked against" {
  expect links_in(scheduled("Schedule 2 prevails over the other Schedules."))
    == ["Schedule 2 overrides Schedule 1 and Schedule 3"]
  expect links_in(scheduled("Pay.").replace("Backups", "Despite the other Schedules, backups"))
    == ["Schedule 2 para 2 overrides Schedule 1 and Schedule 3"]
}

test "each kind is named apart, and one that the contract lacks is a reference to nothing" {
  text = scheduled("Subject to the Exhibits and Annexes, pay.") + "\nExhibit A Forms\n1. Sign."
  expect links_in(text) == ["3.1 yields to Exhibit A and Annexes"]
  expect Review(contract_of(text)).dead_ends.map(it => it.missing) == [["Annexes"]]
}
