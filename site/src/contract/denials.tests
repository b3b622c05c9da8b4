// Checks that a priority which is denied is turned around, and that no other is.
import ./helpers { ranked, said }

test "a priority that's denied isn't read as given" {
  expect ranked("The indemnity shall not be reduced or limited by clause 2.1.") == "over 2.1"
  expect ranked("No claim for fraud is subject to clause 2.1.") == "over 2.1"
  expect ranked("Nothing in this clause supersedes clause 2.1.") == ""
}

const given: List<Text> = [
  "is", "is also", "shall at all times be", "is, however,", "must be read", "shall have effect",
  "is in all cases", "shall, for the avoidance of doubt, be", "may be reduced or",
]

const denied: List<Text> = [
  "is not", "isn’t", "cannot be", "shall not in any way be", "is not, however,", "is in no way",
  "shall not be deemed to be", "shall not be reduced, affected or", "is neither reduced by nor",
  "is no longer",
]

test "a verb of any length keeps its subject, and one that's denied is turned around and doubted" {
  (subject, label) = each(("The indemnity", "3.1"), ("This clause", "3.1"), ("Clause 1.1", "1.1"))
  rest = "{each("subject to", "limited by", "overridden by")} clause 2.1."
  for verb in given {
    expect (verb, said("{subject} {verb} {rest}")) == (verb, "{label} yields to 2.1")
    for nothing in ["No claim for fraud", "If it is late, neither of the duties"] {
      expect (verb, said("{nothing} {verb} {rest}")) == (verb, "3.1 overrides 2.1?")
    }
  }

  for verb in denied {
    expect (verb, said("{subject} {verb} {rest}")) == (verb, "{label} overrides 2.1?")
  }

  expect said("In no event shall the indemnity be {rest}") == "3.1 overrides 2.1?"
}

test "a denial of something else leaves a priority as it is" {
  opening = each(
    "It shall not be liable",
    "It shall not be liable,",
    "It is not,",
    "It shall not, without consent,",
    "No refund is due, and the Fees are",
    "No refund is due and the Fees are",
    "Fees paid no later than May are",
    "Order No. 5 is",
    "It shall not be assigned or transferred,",
    "No refund shall be granted,",
    "This Agreement may be terminated,",
    "This Agreement shall, on notice,",
    "No party has any right and all rights are",
    "The Fees whether paid or not are",
    "All sums, whether or not invoiced, are",
  )
  expect said("{opening} {each("subject to", "except as provided in")} clause 2.1.")
    == "3.1 yields to 2.1"
}
