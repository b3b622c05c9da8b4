// Checks where a list of clauses ends.
import ./helpers { over_all, ranked, said }

test "a range doesn't stop at its first clause" {
  expect ranked("Subject to clause 2.1 to clause 2.3, the Supplier shall pay.")
    == "under 2.1 2.2 2.3"
  expect ranked("Subject to Section 2.1 through Section 2.3, the Supplier shall pay.")
    == "under 2.1 2.2 2.3"
  expect ranked(
    "Subject to clause 2 (other than clause 2.1 to clause 2.2), the Supplier shall pay."
  ) == "under 2 2.3"
}

test "a carve-out from a cap prevails over each clause that it lists" {
  expect ranked(
    "The exclusions and limitations in Section 2.1 and Section 2.2 shall not apply to lost data."
  ) == "over 2.1 2.2"
  expect ranked("This clause is subject to clause 2.1 and clause 2.2 applies to refunds.")
    == "under 2.1"
}

test "a remark or a sign doesn't end a list" {
  expect ranked("Subject to clauses 2.1 (the cap) and 2.2 (lost profit), pay.") == "under 2.1 2.2"
  expect ranked("Subject to clauses 2.1 above and 2.2 below, pay.") == "under 2.1 2.2"
  expect ranked("Subject to clause 2.1 (and clause 2.2), pay.") == "under 2.1 2.2"
  expect ranked("Subject to clauses 1.1 & 2.1—2.3, pay.") == "under 1.1 2.1 2.2 2.3"
}

test "a list that may go on after other words is a reading to check" {
  expect said("Subject to clause 2.1 and, for fraud, clause 2.2, pay.")
    == "3.1 yields to 2.1?; 3.1 mentions 2.2"
  expect said("Subject to clause 2.1 as well as clause 2.2, pay.")
    == "3.1 yields to 2.1?; 3.1 mentions 2.2"
  expect said("Subject to section 5 of the Data Act 2018 and clause 2.1, pay.")
    == "3.1 mentions another document?; 3.1 mentions 2.1"
  expect said("Pay subject to clause 2.1 and, for fraud, clause 2.2 applies.")
    == "3.1 yields to 2.1; 3.1 mentions 2.2"
}

test "the words that follow a reference aren't taken into it" {
  (reference, reach) = each(
    ("clause 2.1 above,", "over 2.1"),
    ("clauses 2.1 and 2.2 (the caps),", "over 2.1 2.2"),
    ("anything to the contrary", over_all),
    ("any other provision, express or implied,", over_all),
  )
  for rest in ["2.3 units are free", "2 copies are due", "within thirty days it shall pay"] {
    expect (rest, ranked("Despite {reference} {rest}.")) == (rest, "{reach}")
  }

  for rest in ["in the event of loss", "on termination"] {
    expect ranked("Despite any other provision, express or implied, {rest} it shall pay.")
      == over_all
  }

  expect ranked("IT IS FREE DESPITE SECTION 2.1 TO ACT.") == "over 2.1"
}
