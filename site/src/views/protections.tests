// What the page shows where "Nothing in…" protects something.
import test_tabs { css }
import ../contract/fixtures { capped, carve_out, licence, reworded_in }
import ../helpers { compare, open_review, open_with }

with test_tabs

test "a clause that's protected prevails, as a reading to check" {
  tab = open_with(licence([
    "2.1 Nothing in this Agreement limits the Supplier's liability under clause 2.3.",
  ]))
  expect compare(tab, "2.1", "2.3") == "2.3 prevails over 2.1"
  open_review(tab)
  expect tab.texts(css(".review-top h2")) == ["1 reading to check"]
  expect tab.texts(css(".doubts strong")) == ["2.3 overrides every other clause"]
}

test "a payment carve-out prevails over the cap alone, as a reading to check" {
  tab = open_with(reworded_in(capped, [carve_out]))
  expect compare(tab, "3.1", "3.2") == "3.1 prevails over 3.2"
  expect compare(tab, "2.1", "3.2") == "Nothing ranks 2.1 against 3.2"
  open_review(tab)
  expect tab.texts(css(".review-top h2")) == ["1 reading to check"]
  expect tab.texts(css(".doubts strong")) == ["3.1 overrides 3"]
}
