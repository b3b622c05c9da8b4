import test_tabs { css, open_tab }
import ../helpers { cards, open_with, tier }

with test_tabs

test "the sample opens on its cap, with what's above and below that" {
  tab = open_tab("/")
  expect tab.texts(css(".node.center b")) == ["6.1"]
  expect tier(tab, "Prevails over it") == ["6.2", "4.2", "6.4"]
  expect tier(tab, "Yields to it") == ["2.2", "6.3"]
  expect tier(tab, "Mentioned by") == ["8.2"] and tier(tab, "Mentions") == []
  expect tab.count(css(".wires path")) == 5
  expect cards(tab, "What yields to 6.1")
    == ["2.2 yields to 6 (except 6.3)", "6.3 yields to 6.1 and 6.2"]
}

test "links are followed from clause to clause, and back along the trail" {
  tab = open_tab("/")
  tab.click(css(".diagram .node", showing: "6.2"))
  expect tier(tab, "Yields to it") == ["2.2", "6.1", "6.3"] and tier(tab, "Mentions") == ["5.1"]
  tab.click("Follow 6.3(a)")
  expect tier(tab, "Prevails over it") == ["6.1", "6.2", "4.2", "6.4"]
  expect tab.is_visible("No link puts a clause under it")
  expect tab.texts(css(".trail .tag")) == ["6.1", "6.2", "6.3(a)"]
  tab.click(css(".trail .tag", text: "6.2"))
  expect tab.texts(css(".trail .tag")) == ["6.1", "6.2"]
}

test "a missing clause, general wording and a conflict are each drawn as what they are" {
  tab = open_tab("/")
  tab.click("Follow 5.2")
  expect tab.texts(css(".spoke.broken .node b")) == ["5.4"]
  tab.click("Follow 4.2")
  expect tier(tab, "Yields to it") == ["All"] and tab.texts(css(".spoke.conflict b")) == ["6.4"]
}

test "a clause lists the priorities of its subclauses apart from its own" {
  tab = open_with("1. One\n1.1 Despite clause 2, pay.\n2. Two.")
  tab.click("Follow 1")
  expect tier(tab, "Yields to it") == []
  expect cards(tab, "Priorities of its subclauses") == ["1.1 overrides 2"]
}

test "a row that's too long says how many it leaves to the list" {
  tab = open_with(
    "1. Cap.\n" + List.filled_by(6, i => "{i + 2}. Subject to clause 1, pay.").join("\n")
  )
  expect tier(tab, "Yields to it") == ["2", "3", "4", "5"]
  expect tab.is_visible("Yields to it · 2 more listed below")
  expect cards(tab, "What yields to 1").size == 6
}

test "the center stays on its clause when an edit moves that, and moves on if it's deleted" {
  tab = open_with("1. One.\n2. Two.\n3. Three.")
  tab.click("Follow 3")
  for (text, center) in [("1. One.\n1.1 New.\n2. Two.\n3. Three.", "3"), ("1. One.", "1")] {
    tab.click("Edit text")
    tab.type("Contract text", text)
    tab.click("Read it")
    expect tab.texts(css(".node.center b")) == [center]
  }
}

test "each wire has its words and exceptions, and contradicted wording is pointed out" {
  tab = open_tab("/")
  tab.click("Follow 2.2")
  expect tab.texts(css(".spoke small"))
    == ["“subject to”, except 6.3", "“notwithstanding” all", "“notwithstanding” all"]
  expect tab.texts(css(".link-card:has(.danger) strong"))
    == ["4.2 overrides every other clause", "6.4 overrides every other clause"]
}

test "a clause that's excepted from a range isn't drawn as prevailing" {
  tab = open_with("1. Subject to clauses 2 to 4 (other than clause 3), pay.\n2. A.\n3. B.\n4. C.")
  tab.click("Follow 1")
  expect tier(tab, "Prevails over it") == ["2", "4"]
}

test "a clause that's subject to itself isn't drawn above its own subclause" {
  tab = open_with("1. Subject to clause 1, pay.\n1.1 Monthly.")
  tab.click("Follow 1.1")
  expect tier(tab, "Prevails over it") == []
}

test "a reference to a number that's used twice is drawn to both clauses" {
  tab = open_with("1. One.\n1. Again.\n2. Subject to clause 1, pay.")
  tab.click("Follow 2")
  expect tab.texts(css(".spoke .node span")) == ["One.", "Again."]
}

test "a link can be added to a clause whose only words come after its list" {
  tab = open_with("1. Duties\n(a) Pay.\n(b) Host.\n\nThe cap comes first.\n2. The cap is £5.")
  tab.click("Follow 1")
  tab.click("Add a link")
  expect tab.is_checked("The cap comes first.")
}
