import test_tabs { css, open_tab, role }
import ../helpers { open_with }

with test_tabs

test "every reference in the sample is listed as it's read" {
  tab = open_tab("/")
  tab.click(role(:tab, "All links"))
  expect tab.texts(css(".read-as")) == [
    "1.1 yields to 3.3",
    "1.1 mentions Schedule 1",
    "1.2 mentions 8.1",
    "2.2 yields to 6 (except 6.3)",
    "3.2 overrides 3.1",
    "3.2 yields to 3.3",
    "3.3 yields to 7.2",
    "4.1 mentions another document",
    "4.2 overrides every other clause",
    "5.2 yields to 5.4",
    "6.2 overrides 6.1",
    "6.2 mentions 5.1",
    "6.3 yields to 6.1 and 6.2",
    "6.4 overrides every other clause",
    "7.1 mentions 2.1",
    "7.2 yields to 3.2",
    "8.2 mentions 4, 5 and 6",
    "Schedule 1 para 1 yields to Schedule 1 para 2",
    "Schedule 1 para 2 overrides 1.1",
  ]
  expect tab.count(css(".arcs.conflict")) == 5 and tab.count(css(".flag")) == 2
}

test "a row that's been searched for opens its own reading" {
  tab = open_tab("/")
  tab.click(role(:tab, "All links"))
  tab.type("Search references", "despite")
  expect test_tabs.becomes_true(1s, () => tab.texts(css(".read-as")) == ["6.2 overrides 6.1"])
  tab.click(css(".read-as"))
  expect tab.texts(css(".preview")) == ["6.2 overrides 6.1."]
}

test "an arc joins its two clauses, with a dot at the one that prevails" {
  // Four clauses share 504 units, so their middles are at 71, 197, 323 and 449.
  tab = open_with(
    "1. Subject to clause 4, pay.\n2. Despite clause 3, go.\n3. See clause 1.\n4. End."
  )
  tab.click(role(:tab, "All links"))
  expect tab.count(css(".arcs")) == 2
  expect tab.attribute(css(".arcs.yields path"), "d") is some(d)
    and d.starts_with("M 71.0 116")
    and d.contains(" 449.0 116")
  expect tab.attribute(css(".arcs.yields circle"), "cx")?.to_float() == 449.0
  expect tab.attribute(css(".arcs.overrides circle"), "cx")?.to_float() == 197.0
}

test "no arc goes to a clause that's excepted from a range" {
  tab = open_with(
    "1. Subject to clauses 2 to 4 (other than clauses 2 and 3), pay.\n2. A.\n3. B.\n4. C."
  )
  tab.click(role(:tab, "All links"))
  expect tab.count(css(".arcs circle")) == 1
  expect tab.attribute(css(".arcs circle"), "cx")?.to_float() == 449.0
}

test "a contract with no references says so" {
  tab = open_with("1. Pay.")
  tab.click(role(:tab, "All links"))
  expect tab.is_visible("No references were found.")
}

test "the filter goes by the reading as it's been corrected" {
  tab = open_with("1. Pay now.\n2. Despite clause 1, wait.\n3. See clause 1.\n4. See clause 2.")
  tab.click(role(:tab, "All links"))
  tab.click("3 mentions 1")
  tab.click("Overrides")
  tab.click("Save reading")
  tab.click(css(".row button", showing: "Read as"))
  tab.click("Overrides")
  expect tab.texts(css(".read-as")) == ["2 overrides 1", "3 overrides 1"]
}
