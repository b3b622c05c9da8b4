import test_tabs { css, open_tab, role }
import ../helpers { compare, open_with }

with test_tabs

test "a chain is quoted step by step, whichever clause is chosen first" {
  tab = open_with("""
    1. Liability is capped.
    2. Fraud is different. Despite clause 1, it is uncapped.
    3. Subject to clause 1, the Supplier shall:
    (a) refund the Fees.
    """)
  for (first, second) in [("2", "3(a)"), ("3(a)", "2")] {
    expect compare(tab, first, second) == "2 prevails over 3(a)"
    expect tab.is_visible("It takes a chain of 2 steps.")
    expect tab.texts(css(".rung .tag")) == ["2", "1", "3(a)"]
    expect tab.texts(css(".ladder blockquote"))
      == ["Despite clause 1, it is uncapped.", "Subject to clause 1, the Supplier shall:"]
    expect tab.texts(css(".ladder p")) == ["3(a) is included as part of 3."]
  }
}

test "two clauses that each override everything are a conflict, in their exact words" {
  tab = open_tab("/")
  expect compare(tab, "4.2", "6.4") == "4.2 and 6.4 conflict"
  expect tab.texts(css(".ladder blockquote")) == [
    "Notwithstanding any other provision of this Agreement, the Supplier shall compensate the Customer in full for any loss of Customer Data.",
    "Notwithstanding anything to the contrary in this Agreement, neither party is liable for loss of profit or loss of data.",
  ]
}

test "a mention is shown, and ranks nothing" {
  tab = open_tab("/")
  expect compare(tab, "6.2", "5.1") == "Nothing ranks 6.2 against 5.1"
  expect tab.texts(css(".both p")) == [
    "Despite clause 6.1, the Supplier’s liability under clause 5.1 is limited to £2,000,000.",
    "The Supplier shall indemnify the Customer against any claim that the Services infringe a third party’s rights.",
  ]
  expect tab.texts(css(".asides strong")) == ["6.2 mentions 5.1"]
  expect tab.is_visible("A mere mention never establishes priority.")
}

test "a subclause that's excepted is pointed out, and isn't ranked" {
  tab = open_tab("/")
  expect compare(tab, "2.2", "6") == "6 prevails over 2.2"
  expect tab.texts(css(".both small")) == ["It has 6 subclauses."]
  expect tab.texts(css(".differences button")) == ["Nothing ranks 2.2 against 6.3"]
  expect compare(tab, "6", "2.2") == "6 prevails over 2.2"
  tab.click("Nothing ranks 2.2 against 6.3")
  expect tab.texts(css(".verdict h2")) == ["Nothing ranks 2.2 against 6.3"]
  expect tab.is_visible("One of the two is expressly excepted.")
}

test "a chain that passes through a circle says which step is contested" {
  tab = open_tab("/")
  expect compare(tab, "7.2", "1.1") == "7.2 prevails over 1.1"
  expect tab.texts(css(".link-card:has(.danger) strong")) == ["3.3 yields to 7.2"]
  expect tab.has_text(css(".verdict"), "passes through a conflict")
}

test "the margin ranks every clause against the center, and leads to the reason" {
  tab = open_tab("/")
  tab.click("Follow 3.3")
  expect tab.texts(css(".block:has(.standing.yields:not(.by-order)) .clause-number"))
    == ["1.1", "3.1"]
  expect tab.texts(css(".block:has(.standing.yields.by-order) .clause-number"))
    == ["Schedule 1", "1", "2"]
  expect tab.texts(css(".block:has(.standing.conflict) .clause-number")) == ["3.2", "7.2"]
  expect tab.texts(css(".block:has(.standing.overrides) .clause-number")) == ["4.2", "6.4"]
  tab.click("Why 3.1 yields to 3.3")
  expect tab.texts(css(".verdict h2")) == ["3.3 prevails over 3.1"]
  expect tab.texts(css(".block.central .clause-number")) == ["3.1", "3.3"]
}

test "a clause can be chosen by its words, and a search that's abandoned changes nothing" {
  tab = open_tab("/")
  expect compare(tab, "higher cap", "12 months") == "6.2 prevails over 6.1"
  tab.type("Second clause", "99")
  tab.press("enter")
  tab.click("First clause")
  expect tab.value("Second clause") == "6.1 General Cap"
  expect tab.texts(css(".verdict h2")) == ["6.2 prevails over 6.1"]
}

test "the same clause twice gets no verdict, and a new contract starts with none" {
  tab = open_tab("/")
  expect compare(tab, "1", "1") == ""
  expect tab.is_visible("That’s the same clause twice. Choose two different ones.")
  helpers.paste_contract(tab, "1. One.\n2. Two.")
  tab.click(role(:tab, "Compare"))
  expect tab.value("Second clause") == ""
}

test "subclauses are ranked even where their clauses aren't, each in its own direction" {
  tab = open_with("""
    1. One
    1.1 Despite clause 2.1, pay.
    1.2 Subject to clause 2.2, pay.
    2. Two
    2.1 It is capped.
    2.2 It is late.
    """)
  expect compare(tab, "1", "2") == "Nothing ranks 1 against 2"
  expect tab.texts(css(".differences button")) == ["1.1 prevails over 2.1", "2.2 prevails over 1.2"]
}
