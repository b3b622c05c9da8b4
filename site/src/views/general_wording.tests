import test_tabs { BrowserTab, css }
import ../contract/general_wording { all_subject, overridden_cap, subject, with_order }
import ../contract/precedence { sweeping }
import ../helpers { compare, open_review, open_with }

with test_tabs

fn given_way(tab: BrowserTab) -> List<Text> { tab.texts(css(".given-way blockquote")) }

fn is_clear(tab: BrowserTab) -> Bool {
  open_review(tab)
  tab.texts(css(".review-top h2")) == ["Nothing to settle"]
}

test "Compare quotes both sentences that gave way, and only between those clauses" {
  tab = open_with(all_subject)
  expect compare(tab, "1.1", "1.2") == "Nothing ranks 1.1 against 1.2"
  expect given_way(tab)
    == ["{subject} The Supplier grants a licence.", "{subject} The Supplier shall give support."]
  expect tab.texts(css(".given-way p"))
    == List.filled(2, "This gave way between 1.1 and 1.2, rather than make a circle.")
  expect compare(tab, "1.1", "2.1") == "2.1 prevails over 1.1" and given_way(tab) == []
  expect is_clear(tab)
}

test "the specific words are the chain, and the general ones gave way" {
  tab = open_with(overridden_cap)
  expect compare(tab, "2.1", "2.2") == "2.2 prevails over 2.1"
  expect tab.texts(css(".ladder blockquote"))
    == ["Notwithstanding clause 2.1, The Supplier shall pay in full for:"]
  expect given_way(tab) == ["{sweeping} Liability is capped."]
  expect compare(tab, "2.2", "3.1") == "2.2 prevails over 3.1"
  expect tab.texts(css(".rung .tag")) == ["2.2", "2.1", "3.1"]
  expect tab.count(css(".ladder .danger")) == 0 and given_way(tab) == []
  expect is_clear(tab)
}

test "nothing gives way once the circle is corrected, until that's undone" {
  tab = open_with(overridden_cap)
  expect compare(tab, "2.1", "2.2") == "2.2 prevails over 2.1"
  tab.click("Correct 2.2 overrides 2.1")
  tab.click("Only mentions")
  tab.click("Save reading")
  expect tab.texts(css(".verdict h2")) == ["2.1 prevails over 2.2"] and given_way(tab) == []
  tab.click("Undo")
  expect tab.texts(css(".verdict h2")) == ["2.2 prevails over 2.1"] and given_way(tab).size == 1
}

test "a verdict that's left to the order says so" {
  tab = open_with(with_order)
  expect compare(tab, "1.1", "Schedule 1 para 1") == "1.1 prevails over Schedule 1 para 1"
  expect tab.has_text(css(".verdict"), "This rests on the order of precedence in 3.1.")
  expect given_way(tab).size == 2 and is_clear(tab)
}
