// What the page shows for wording in which a priority is easily lost or reversed.
import test_tabs { css }
import ../contract/licence { despite_all, licence }
import ../helpers { compare, open_review, open_with }

with test_tabs

test "a circle is listed despite an invisible mark and a line break" {
  tab = open_with(licence([
    "2.1 LIABILITY IS CAPPED, EXCEPT AS PROVIDED IN\nSECTION 2.2.",
    "2.2 Subject to clause \u{200E}2.1, lost profit is excluded.",
  ]))
  open_review(tab)
  expect tab.texts(css(".review-top h2")) == ["1 thing to settle"]
  expect tab.texts(css(".circle blockquote .words"))
    == ["Subject to clause 2.1", "EXCEPT AS PROVIDED IN SECTION 2.2"]
}

test "a clause that's protected prevails, as a reading to check" {
  tab = open_with(licence([
    "2.1 Nothing in this Agreement limits the Supplier's liability under clause 2.3.",
  ]))
  expect compare(tab, "2.1", "2.3") == "2.3 prevails over 2.1"
  open_review(tab)
  expect tab.texts(css(".review-top h2")) == ["1 reading to check"]
  expect tab.texts(css(".doubts strong")) == ["2.3 overrides every other clause"]
}

test "a clause that's said to prevail is a rival, and is quoted in the words that say so" {
  said = "{despite_all}, clause 2.1 shall prevail."
  claimed = "{despite_all}, fraud is uncapped."
  tab = open_with(licence(["2.3 {claimed}", "3.1 {said}"]))
  expect compare(tab, "2.1", "3.1") == "2.1 prevails over 3.1"
  open_review(tab)
  expect tab.texts(css(".rivals blockquote")) == [claimed, said]
  expect tab.texts(css(".rivals .danger")) == ["Conflicts with 2.1.", "Conflicts with 2.3."]
}

test "an order may put one schedule above the clauses, and the others below" {
  tab = open_with(licence([
    "3.1 Schedule 2 prevails over the clauses, and the clauses prevail over the other Schedules.",
  ]))
  expect compare(tab, "2.1", "Schedule 2") == "Schedule 2 prevails over 2.1"
  expect compare(tab, "2.1", "Schedule 1") == "2.1 prevails over Schedule 1"
  open_review(tab)
  expect tab.texts(css(".review-top h2")) == ["Nothing to settle"]
}
