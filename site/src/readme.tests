// Checks README.md's worked example, word for word.
import test_tabs { css }
import ./helpers { compare, open_review, open_with }

with test_tabs

const example = """
  1. Liability
  1.1 Liability is capped at the Fees.
  1.2 Notwithstanding clause 1.1, lost data is uncapped.
  2. Refunds
  2.1 Subject to clause 1.1, the Supplier shall refund the Fees.
  2.2 Subject to clause 2.3, refunds are paid monthly.
  2.3 Subject to clause 2.2, credits are set off under clause 4.
  """

test "Compare says what the example says" {
  tab = open_with(example)
  expect compare(tab, "1.2", "2.1") == "1.2 prevails over 2.1"
  expect tab.texts(css(".verdict p")) == ["It takes a chain of 2 steps."]
  expect tab.texts(css(".ladder blockquote .words"))
    == ["Notwithstanding clause 1.1", "Subject to clause 1.1"]

  expect compare(tab, "2.2", "2.3") == "2.2 and 2.3 conflict"
  expect tab.texts(css(".verdict p"))
    == ["The wording puts each above the other, so it doesn’t settle which prevails."]

  expect compare(tab, "1.1", "2.2") == "Nothing ranks 1.1 against 2.2"
  expect tab.texts(css(".verdict p"))
    == ["No chain of wording, as it’s read here, leads from either to the other."]
}

test "Review says what the example says" {
  tab = open_with(example)
  open_review(tab)
  expect tab.texts(css(".review-top h2")) == ["2 things to settle"]
  expect tab.texts(css(".finding hgroup h3")) == ["Circular priority", "References to nothing"]
  expect tab.texts(css(".circle hgroup p")) == ["2.2 over 2.3 over 2.2"]
  expect tab.texts(css(".dead-ends .danger")) == ["The contract has no clause 4."]
}
