// Checks lists whose items are set out after a colon, divided by semicolons, or lettered.
import ./contract { contract_of }
import ./review { Review }
import ./wording { contract_with, ranked, said }

const set_out = """
  Payment is subject to:
  (a) clause 2.1;
  (b) notice being given under clause 1.1; and
  (c) clause 2.2.
  """

test "an item that begins with a number takes the force of the words that open its list" {
  expect ranked(set_out) == "under 2.1 2.2"
  expect said(set_out) == "3.1 yields to 2.1; 3.1(b) mentions 1.1; 3.1 yields to 2.2"
}

test "semicolons divide a list, unless a new statement follows" {
  expect ranked("Notwithstanding clause 2.1; clause 2.2; and clause 2.3, the Supplier shall pay.")
    == "over 2.1 2.2 2.3"
  expect ranked("Payment is subject to clause 2.1; clause 2.2 applies to refunds.") == "under 2.1"
}

test "a list's letters within a line aren't references" {
  words = "Subject to (a) clause 2.1 and (b) clause 2.3, the Supplier shall pay."
  expect ranked(words) == "under 2.1 2.3"
  expect Review(contract_of(contract_with(words))).is_clear()
}
