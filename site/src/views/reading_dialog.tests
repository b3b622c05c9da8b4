import json
import test_tabs { css, open_tab }
import ../contract/corrections { Anchor, Correction, Draft, Words, no_place }
import ../contract/fixtures { capped, carve_out, indemnity, reworded_in }
import ../helpers {
  choose, compare, open_first_edition, open_review, open_with, open_words, paste_contract,
}
import ../reading/references { Reading }

with test_tabs

test "a mention that's corrected to a priority ranks its clauses, and is remembered" {
  tab = open_tab("/")
  expect compare(tab, "7.1", "2.1") == "Nothing ranks 7.1 against 2.1"
  open_words(tab, "Without prejudice to clause 2.1")
  tab.click("Yields to")
  expect tab.texts(css(".preview")) == ["7.1 yields to 2.1."]
  tab.click("Save reading")
  expect tab.texts(css(".verdict h2")) == ["2.1 prevails over 7.1"]
  expect tab.texts(css(".ladder .badge")) == ["Corrected"]

  tab.reload()
  expect compare(tab, "7.1", "2.1") == "2.1 prevails over 7.1"
  tab.click("Correct 7.1 yields to 2.1")
  tab.click("Back to the page’s reading")
  expect tab.texts(css(".verdict h2")) == ["Nothing ranks 7.1 against 2.1"]
}

test "each thing on the review list can be settled by a correction" {
  tab = open_tab("/")
  open_review(tab)
  tab.click("Correct 6.4 overrides every other clause")
  choose(tab, "Except", "4")
  tab.click("Save reading")
  expect tab.texts(css(".review-top h2")) == ["2 things to settle"]

  tab.click("Correct 7.2 yields to 3.2")
  tab.click("Only mentions")
  tab.click("Save reading")
  expect tab.texts(css(".review-top h2")) == ["1 thing to settle"]

  tab.click("Correct 5.2 yields to 5.4")
  expect tab.texts(css("dialog .chip")) == ["5.2 ×", "5.4 (missing) ×"]
  tab.click(css("dialog .chip:has(.danger) .chip-remove"))
  expect tab.is_disabled("Save reading") and tab.is_visible("Choose the clauses that it refers to.")
  choose(tab, "These clauses", "5.1")
  tab.click("Save reading")
  expect tab.texts(css(".review-top h2")) == ["2 readings to check"]

  tab.click("Confirm 1.2 mentions 8.1")
  expect tab.texts(css(".doubts strong")) == ["7.1 mentions 2.1"]
  expect compare(tab, "6.4", "4.2") == "4.2 prevails over 6.4"
}

test "a form that's cancelled changes nothing, and starts afresh" {
  tab = open_tab("/")
  open_words(tab, "Despite clause 6.1")
  tab.click("Only mentions")
  tab.click("Every other clause")
  tab.press("escape")
  open_words(tab, "Despite clause 6.1")
  expect tab.texts(css(".preview")) == ["6.2 overrides 6.1."]
}

test "a link that the page missed can be added to one sentence, and removed" {
  tab = open_with("1. The cap is £5.\n2. Fraud is different. The cap is no bar to a claim for it.")
  tab.click("Follow 2")
  tab.click("Add a link")
  tab.click("The cap is no bar to a claim for it.")
  tab.click("Overrides")
  choose(tab, "These clauses", "1")
  tab.click("Save reading")
  expect compare(tab, "1", "2") == "2 prevails over 1"
  expect tab.texts(css(".ladder blockquote")) == ["The cap is no bar to a claim for it."]

  open_words(tab, "added: 2 overrides 1")
  tab.click("Remove this link")
  expect tab.texts(css(".verdict h2")) == ["Nothing ranks 1 against 2"]
}

test "editing a sentence drops its correction and says so, but keeps the others" {
  text = "1. Pay now.\n2. See clause 1 first.\n3. See clause 2 next."
  tab = open_with(text)
  for words in ["clause 1", "clause 2"] {
    open_words(tab, words)
    tab.click("Overrides")
    tab.click("Save reading")
  }

  tab.click("Edit text")
  tab.type("Contract text", text.replace("first", "later"))
  tab.click("Read it")
  expect tab.is_visible("1 correction went with the wording that changed.")
  expect tab.texts(css(".block .overrides.words")) == ["clause 2"]
}

test "two tabs' corrections are both kept, even with a form open in each" {
  (tab, other) = (open_tab("/"), open_tab("/"))
  open_words(tab, "Despite clause 6.1")
  open_words(other, "Notwithstanding clause 3.1")
  for it in [tab, other] { it.click("Only mentions") }
  for it in [tab, other] { it.click("Save reading") }
  for it in [tab, other] { expect it.count(css(".block .overrides.words")) == 3 }
}

test "two tabs that each add a link to the same sentence keep both" {
  tab = open_with("1. Pay now.\n2. Stop now.\n3. Fraud is different.")
  other = open_tab("/")
  for (it, target) in [(tab, "1"), (other, "2")] {
    it.click("Follow 3")
    it.click("Add a link")
    choose(it, "These clauses", target)
  }

  for it in [tab, other] { it.click("Save reading") }
  for it in [tab, other] {
    expect it.texts(css(".block .words")) == ["added: 3 yields to 1", "added: 3 yields to 2"]
  }
}

test "a reading that's made general lets go of the clause that it named" {
  tab = open_with("1. Pay now.\n2. Despite clause 9, wait.")
  open_words(tab, "Despite clause 9")
  tab.click("Every other clause")
  tab.click("Save reading")
  open_review(tab)
  expect tab.texts(css(".review-top h2")) == ["Nothing to settle"]
  expect compare(tab, "1", "2") == "2 prevails over 1"
}

test "general wording that names a clause keeps it when it's saved, until it's taken out" {
  words = "Subject to clause 1 and the other terms of this Agreement"
  tab = open_with("1. Pay now.\n2. {words}, wait.")
  open_words(tab, words)
  tab.click("Save reading")
  expect compare(tab, "1", "2") == "1 prevails over 2"
  expect tab.texts(css(".ladder .badge")) == ["Confirmed"]

  open_words(tab, words)
  expect tab.texts(css("dialog .chip")) == ["2 ×", "1 ×"] and tab.is_checked("Every other clause")
  tab.click(css("dialog .chip-remove[aria-label$='1']"))
  tab.click("Save reading")
  expect tab.texts(css(".ladder .badge")) == ["Corrected"]
}

test "a correction whose words have gone is shown, until it's dismissed" {
  tab = open_with("1. Pay.\n2. Despite clause 1, go.")
  tab.click("Correct 2 overrides 1")
  paste_contract(open_tab("/"), "1. Pay.\n2. Despite clause 1, go now.")
  tab.click("Yields to")
  tab.click("Save reading")
  expect tab.is_visible("Review lists 1 correction that the page can no longer apply.")
  open_review(tab)
  expect tab.texts(css(".stranded strong")) == ["2 yields to 1"]
  expect tab.texts(css(".stranded blockquote")) == ["Despite clause 1, go."]
  tab.click("Dismiss 2 yields to 1")
  expect tab.count(css(".stranded")) == 0
}

test "so is each of the first edition's, and it's put on no other words" {
  tab = open_first_edition("Subject to clause 2.1, see clause 1 before clause 2.2.", [
    each(0, 1, 2),
  ])
  expect tab.texts(css(".block .yields.words")) == ["Subject to clause 2.1"]
  expect tab.texts(css(".block .mentions.words")) == ["clause 1", "clause 2.2"]
  open_review(tab)
  expect tab.texts(css(".stranded strong")) == ["3 overrides 1"]
  tab.click("Dismiss 3 overrides 1")
  tab.reload()
  open_review(tab)
  expect tab.count(css(".stranded")) == 0
}

test "a range that was confirmed takes in a clause that's put inside it, and is to be checked again" {
  text = "1. Pay.\n3. Go.\n4. It is not subject to clauses 1 to 3."
  tab = open_with(text)
  open_review(tab)
  tab.click("Confirm 4 overrides 1 and 3")
  tab.click("Edit text")
  tab.type("Contract text", text.replace("3. Go.", "2. Stop.\n3. Go."))
  tab.click("Read it")
  expect tab.texts(css(".doubts strong")) == ["4 overrides 1, 2 and 3"]
}

test "a correction that was saved on more or fewer of a link's words no longer applies" {
  (clause, words) =
    each((carve_out, carve_out[4..carve_out.size - 1]), (indemnity, "Subject to clause 3"))
  (label, sentence) = (clause[..3], clause[4..])
  correction = Correction {
    anchor: Anchor { label, sentence, place: no_place, words: Words { from: 0, to: words.size } },
    reading: Reading { subjects: [label], force: :overrides, targets: ["4"] },
  }

  tab = open_tab("/")
  draft = Draft { text: reworded_in(capped, [clause]), corrections: [correction] }
  tab.store(:local, "draft", json.encode(draft))
  tab.reload()
  expect compare(tab, label, "4.1") == "Nothing ranks {label} against 4.1"
  open_review(tab)
  expect tab.texts(css(".stranded strong")) == ["{label} overrides 4"]
}
