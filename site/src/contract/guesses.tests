// Checks that a reading which the words can't settle is listed as one to check, and no other is.
import ./contract { contract_of }
import ./review { Review }
import ./wording { contract_with, is_over, ranked, said }

fn to_check(words: Str) -> Int { Review(contract_of(contract_with(words))).unsure.size }

test "a number of this contract's that has a document's name after it is a guess" {
  for (cited, reach, count) in [
    ("clause 2 of the Lease", "under 2 2.1 2.2 2.3", 1),
    ("Section 2 in the Order Form", "under 2 2.1 2.2 2.3", 1),
    ("Section 2 of the Master Services Agreement", "", 1),
    ("Section 2 of the Agreement", "under 2 2.1 2.2 2.3", 0),
    ("Section 365 of the Bankruptcy Code", "", 0),
  ] {
    words = "Subject to {cited}, the Supplier shall pay."
    expect (words, ranked(words), to_check(words)) == (words, "{reach}", count)
  }
}

test "so is a subject such as \"This Warranty\"" {
  words = "This Warranty is subject to clause 2.1."
  expect is_over(contract_of(contract_with(words)), "2.1", "1.1") and to_check(words) == 1
  expect to_check("This Agreement is subject to clause 2.1.") == 0
}

test "so are words of priority on the line after a list" {
  words = "The Supplier shall:\n(a) pay; and\n(b) keep backups,\nsubject always to clause 1.1."
  expect said(words) == "3.1(b) yields to 1.1?" and to_check(words) == 1
}

test "so is the rest of \"this clause\", which is the top-level one" {
  opening = each(
    "Subject to the other provisions of this clause",
    "Except as otherwise provided in this Section",
  )
  words = "{opening}, the Supplier shall pay.\n3.2 It shall keep backups."
  expect ranked(words) == "under 3 3.2" and to_check(words) == 1
}
