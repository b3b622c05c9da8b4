// Checks that a set phrase is read as the plainer words that it stands for are.
import ./wording { ranked, said }

test "\"unless it provides otherwise\" and \"subject as provided in\" yield" {
  expect ranked("Unless clause 2.1 provides otherwise, the Supplier shall pay.") == "under 2.1"
  expect ranked("Subject as provided in clause 2.1, the Supplier shall pay.") == "under 2.1"
}

test "\"neither shall apply\" overrides both" {
  expect ranked("Neither clause 2.1 nor clause 2.2 shall apply to lost data.") == "over 2.1 2.2"
}

test "\"exclusive of\" makes an exception" {
  expect ranked("Subject to clause 2 (exclusive of clause 2.1), the Supplier shall pay.")
    == "under 2 2.2 2.3"
}

test "the latter or the former prevails, which is a reading to check" {
  words = "If clause 1.1 conflicts with clause 2.1, the latter prevails."
  expect said(words) == "2.1 overrides 1.1?"
  expect said(words.replace("latter", "former")) == "1.1 overrides 2.1?"
}
