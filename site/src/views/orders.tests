import test_tabs { BrowserTab, css, role }
import ../contract/fixtures {
  clashing, departing, excepting_order, licence, scheduled, usual_order,
}
import ../helpers { compare, open_review, open_with }

with test_tabs

fn margin(tab: BrowserTab, kind: Str) -> List<Text> {
  tab.texts(css(".block:has(.standing{kind}) .clause-number"))
}

test "a verdict that rests on an order says so, and quotes it with the two tiers marked" {
  words = each(usual_order, usual_order.replace("\n", " "))
  tab = open_with(scheduled(words))
  expect compare(tab, "2.1", "Schedule 2 para 1") == "Schedule 2 para 1 prevails over 2.1"
  expect tab.has_text(css(".verdict"), "This rests on the order of precedence in 3.1.")
  expect tab.texts(css(".order-card blockquote")) == [usual_order.replace("\n", " ")]
  expect tab.texts(css(".order-card .words")) == ["Schedule 2", "the clauses"]
  expect tab.texts(css(".tiers .picked .tag")) == ["Schedule 2 para 1", "2.1"]
  expect compare(tab, "1.1", "2.1") == "Nothing ranks 1.1 against 2.1"
  expect tab.count(css(".order-card")) == 0
}

test "an ascending order is shown highest first, each tier with its own words" {
  tab = open_with(scheduled(usual_order.replace("order", "ascending order")))
  expect compare(tab, "2.1", "Schedule 1") == "Schedule 1 prevails over 2.1"
  expect tab.texts(css(".tiers li > span")) == ["the Schedules", "the clauses", "Schedule 2"]
  expect tab.texts(css(".order-card .words")) == ["the clauses", "the other Schedules"]
}

test "subclauses that an order ranks differently are listed" {
  tab = open_with(scheduled(excepting_order))
  expect compare(tab, "Schedule 2", "2") == "Schedule 2 prevails over 2"
  expect tab.texts(css(".differences button"))
    == ["2.2 prevails over Schedule 2", "2 prevails over Schedule 2 para 2"]
}

test "a chain that prevails against an order is shown with it" {
  tab = open_with(departing)
  expect compare(tab, "2.1", "Schedule 1 para 1") == "Schedule 1 para 1 prevails over 2.1"
  expect tab.texts(css(".ladder blockquote")) == ["Notwithstanding clause 2.1, hosting is daily."]
  expect tab.has_text(css(".verdict"), "That departs from the order of precedence in 3.1")
  expect tab.texts(css(".order-card .words")) == ["the clauses", "the other Schedules"]
}

test "two orders that conflict are both quoted" {
  tab = open_with(clashing)
  expect compare(tab, "2.1", "Schedule 1 para 1") == "2.1 and Schedule 1 para 1 conflict"
  expect tab.texts(css(`[aria-label="For 2.1"] blockquote`)) == [usual_order.replace("\n", " ")]
  expect tab.texts(css(`[aria-label="For Schedule 1 para 1"] blockquote`))
    == ["The Schedules take precedence over the clauses."]
}

test "the margin ranks by orders, and marks that apart from a link's ranking" {
  tab = open_with(scheduled(usual_order))
  tab.click("Follow 2.1")
  expect margin(tab, ".overrides.by-order") == ["Schedule 2", "1", "2"]
  expect margin(tab, ".yields.by-order") == ["Schedule 1", "1", "Schedule 3", "1"]
  expect margin(tab, ":not(.by-order)") == []

  helpers.paste_contract(tab, departing)
  tab.click("Follow 2.1")
  expect tab.texts(css(".standing:not(.by-order)")) == ["▲ over 2.1"]
  tab.click("Why Schedule 1 yields to 2.1, by order")
  expect tab.texts(css(".verdict h2")) == ["2.1 prevails over Schedule 1"]
}

test "Follow shows each order that has the central clause, with its tier picked out" {
  tab = open_with(clashing)
  tab.click("Follow Schedule 1 para 1")
  expect tab.texts(css(".tiers .picked > span")) == ["the Schedules", "the Schedules"]
  expect tab.texts(css(".order-card .words")) == ["the other Schedules", "The Schedules"]
  expect tab.is_visible("No link puts a clause over it")
    and tab.count(css(".order-card .danger")) == 2

  helpers.paste_contract(tab, scheduled("Schedule 1 prevails over the clauses."))
  tab.click("Follow Schedule 2")
  expect tab.count(css(".order-card")) == 0 and tab.is_visible("No clause prevails over it")
}

test "All links lists every order" {
  tab = open_with(clashing)
  tab.click(role(:tab, "All links"))
  expect tab.texts(css(".order-card .source .tag")) == ["3.1", "Schedule 3 para 2"]
  expect tab.texts(css(".tiers li > span"))
    == ["Schedule 2", "the clauses", "the Schedules", "the Schedules", "the clauses"]
}

test "an order may put one schedule above the clauses, and the others below" {
  tab = open_with(licence([
    "3.1 Schedule 2 prevails over the clauses, and the clauses prevail over the other Schedules.",
  ]))
  expect compare(tab, "2.1", "Schedule 2") == "Schedule 2 prevails over 2.1"
  expect compare(tab, "2.1", "Schedule 1") == "2.1 prevails over Schedule 1"
  open_review(tab)
  expect tab.texts(css(".review-top h2")) == ["Nothing to settle"]
}
