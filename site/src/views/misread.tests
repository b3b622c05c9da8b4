// What the page shows for wording in which a priority is easily lost or reversed.
import json
import test_tabs { css, open_tab }
import ../contract/corrections { Anchor, Correction, Draft, Words, no_place }
import ../contract/fixtures { capped, carve_out, despite_all, indemnity, licence, reworded_in }
import ../helpers { compare, open_review, open_with }
import ../reading/references { Reading }

with test_tabs

test "a circle is listed despite an invisible mark and a line break" {
  tab = open_with(licence([
    "2.1 LIABILITY IS CAPPED, EXCEPT AS PROVIDED IN\nSECTION 2.2.",
    "2.2 Subject to clause \u{200E}2.1, lost profit is excluded.",
  ]))
  open_review(tab)
  expect tab.texts(css(".review-top h2")) == ["1 thing to settle"]
  expect tab.texts(css(".circle blockquote .words"))
    == ["Subject to clause 2.1", "EXCEPT AS PROVIDED IN SECTION 2.2"]
}

test "a clause that's protected prevails, as a reading to check" {
  tab = open_with(licence([
    "2.1 Nothing in this Agreement limits the Supplier's liability under clause 2.3.",
  ]))
  expect compare(tab, "2.1", "2.3") == "2.3 prevails over 2.1"
  open_review(tab)
  expect tab.texts(css(".review-top h2")) == ["1 reading to check"]
  expect tab.texts(css(".doubts strong")) == ["2.3 overrides every other clause"]
}

test "a clause that's said to prevail is a rival, and is quoted in the words that say so" {
  said = "{despite_all}, clause 2.1 shall prevail."
  claimed = "{despite_all}, fraud is uncapped."
  tab = open_with(licence(["2.3 {claimed}", "3.1 {said}"]))
  expect compare(tab, "2.1", "3.1") == "2.1 prevails over 3.1"
  open_review(tab)
  expect tab.texts(css(".rivals blockquote")) == [claimed, said]
  expect tab.texts(css(".rivals .danger")) == ["Conflicts with 2.1.", "Conflicts with 2.3."]
}

test "an order may put one schedule above the clauses, and the others below" {
  tab = open_with(licence([
    "3.1 Schedule 2 prevails over the clauses, and the clauses prevail over the other Schedules.",
  ]))
  expect compare(tab, "2.1", "Schedule 2") == "Schedule 2 prevails over 2.1"
  expect compare(tab, "2.1", "Schedule 1") == "2.1 prevails over Schedule 1"
  open_review(tab)
  expect tab.texts(css(".review-top h2")) == ["Nothing to settle"]
}

test "a payment carve-out prevails over the cap alone, as a reading to check" {
  tab = open_with(reworded_in(capped, [carve_out]))
  expect compare(tab, "3.1", "3.2") == "3.1 prevails over 3.2"
  expect compare(tab, "2.1", "3.2") == "Nothing ranks 2.1 against 3.2"
  open_review(tab)
  expect tab.texts(css(".review-top h2")) == ["1 reading to check"]
  expect tab.texts(css(".doubts strong")) == ["3.1 overrides 3"]
}

test "a circle is listed despite an example in a list, and the whole list is quoted" {
  tab = open_with(reworded_in(capped, [indemnity, "1.1 Subject to clause 2.1, it shall pay."]))
  open_review(tab)
  expect tab.texts(css(".review-top h2")) == ["1 thing to settle"]
  expect tab.texts(css(".circle blockquote .words")).sorted()
    == ["Subject to clause 2.1", "Subject to clause 3 (including clause 3.2) and clause 1.1"]
}

test "a correction that was saved on more or fewer of a link's words no longer applies" {
  (clause, words) =
    each((carve_out, carve_out[4..carve_out.size - 1]), (indemnity, "Subject to clause 3"))
  (label, sentence) = (clause[..3], clause[4..])
  correction = Correction {
    anchor: Anchor { label, sentence, place: no_place, words: Words { from: 0, to: words.size } },
    reading: Reading { subjects: [label], force: :overrides, targets: ["4"] },
  }

  tab = open_tab("/")
  draft = Draft { text: reworded_in(capped, [clause]), corrections: [correction] }
  tab.store(:local, "draft", json.encode(draft))
  tab.reload()
  expect compare(tab, label, "4.1") == "Nothing ranks {label} against 4.1"
  open_review(tab)
  expect tab.texts(css(".stranded strong")) == ["{label} overrides 4"]
}
