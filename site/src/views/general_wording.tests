import test_tabs { BrowserTab, css }
import ../contract/fixtures {
  all_subject, beginning, despite_all, overridden_cap, subject_to_all, with_order,
}
import ../helpers { cards, compare, open_review, open_with, tier }

with test_tabs

fn given_way(tab: BrowserTab) -> List<Text> { tab.texts(css(".given-way blockquote")) }

fn is_clear(tab: BrowserTab) -> Bool {
  open_review(tab)
  tab.texts(css(".review-top h2")) == ["Nothing to settle"]
}

test "Compare quotes both sentences that gave way, and only between those clauses" {
  tab = open_with(all_subject)
  expect compare(tab, "1.1", "1.2") == "Nothing ranks 1.1 against 1.2"
  expect given_way(tab) == [
    "{subject_to_all} The Supplier grants a licence.",
    "{subject_to_all} The Supplier shall give support.",
  ]
  expect tab.texts(css(".given-way p"))
    == List.filled(2, "This gave way between 1.1 and 1.2, rather than make a circle.")
  expect compare(tab, "1.1", "2.1") == "2.1 prevails over 1.1" and given_way(tab) == []
  expect is_clear(tab)
}

test "the specific words are the chain, and the general ones gave way" {
  tab = open_with(overridden_cap)
  expect compare(tab, "2.1", "2.2") == "2.2 prevails over 2.1"
  expect tab.texts(css(".ladder blockquote"))
    == ["Notwithstanding clause 2.1, The Supplier shall pay in full for:"]
  expect given_way(tab) == ["{despite_all}, Liability is capped."]
  expect compare(tab, "2.2", "3.1") == "2.2 prevails over 3.1"
  expect tab.texts(css(".rung .tag")) == ["2.2", "2.1", "3.1"]
  expect tab.count(css(".ladder .danger")) == 0 and given_way(tab) == []
  expect is_clear(tab)
}

test "nothing gives way once the circle is corrected, until that's undone" {
  tab = open_with(overridden_cap)
  expect compare(tab, "2.1", "2.2") == "2.2 prevails over 2.1"
  tab.click("Correct 2.2 overrides 2.1")
  tab.click("Only mentions")
  tab.click("Save reading")
  expect tab.texts(css(".verdict h2")) == ["2.1 prevails over 2.2"] and given_way(tab) == []
  tab.click("Undo")
  expect tab.texts(css(".verdict h2")) == ["2.2 prevails over 2.1"] and given_way(tab).size == 1
}

test "a verdict that's left to the order says so" {
  tab = open_with(with_order)
  expect compare(tab, "1.1", "Schedule 1 para 1") == "1.1 prevails over Schedule 1 para 1"
  expect tab.has_text(css(".verdict"), "This rests on the order of precedence in 3.1.")
  expect given_way(tab).size == 2 and is_clear(tab)
}

test "neither Follow nor the margin has wording over a clause that it gave way for" {
  tab = open_with(overridden_cap)
  tab.click("Follow 2.2")
  expect tier(tab, "Prevails over it") == [] and cards(tab, "What prevails over 2.2") == []
  expect tab.is_visible("No clause prevails over it") and tier(tab, "Yields to it") == ["2.1"]
  expect tab.count(css(".standing.overrides, .standing.conflict")) == 0

  tab.click("Follow 2.1")
  expect tier(tab, "Prevails over it") == ["2.2"] and tier(tab, "Yields to it") == ["All"]
  expect tab.texts(css(".below .spoke small")) == ["“notwithstanding”, but partly gave way"]
  expect tab.texts(css(".link-card p"))
    == ["It gave way, and doesn’t rank 2.1 against 2.2, 2.2(a) and 2.2(b)."]
  expect tab.texts(css(".block:has(.standing.overrides) .clause-number")) == ["2.2", "(a)", "(b)"]
}

test "Follow draws a subclause that still ranks, in place of its clause that gave way" {
  tab = open_with(beginning([
    ("2.2", "{despite_all},"),
    ("3.1", "Notwithstanding clause 2.2 (other than clause 2.2(a)),"),
  ]))
  tab.click("Follow 3.1")
  expect tier(tab, "Prevails over it") == ["2.2(a)"]
  expect tab.texts(css(".tier:not(.below) .spoke small"))
    == ["“notwithstanding” all, but partly gave way"]
}

test "Follow draws nothing for wording that gave way for every clause" {
  tab = open_with("1. {subject_to_all} pay.\n2. {subject_to_all} host.")
  tab.click("Follow 1")
  expect tier(tab, "Prevails over it") == [] and tier(tab, "Yields to it") == []
}

test "a subclause's wording that gave way to its clause is still listed with that clause" {
  tab = open_with("1. Despite clause 1.1, pay.\n1.1 {despite_all}, host.\n2. Stop.")
  tab.click("Follow 1")
  expect tier(tab, "Prevails over it") == []
  expect cards(tab, "Priorities of its subclauses") == ["1.1 overrides every other clause"]
}
