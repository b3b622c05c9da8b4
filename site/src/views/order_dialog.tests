import test_tabs { BrowserTab, css, open_tab }
import ../contract/fixtures { gappy_order, scheduled, usual_order }
import ../helpers { choose, compare, edit_text, open_review, open_with, open_words, paste_contract }

with test_tabs

fn verdict(tab: BrowserTab) -> Text { compare(tab, "2.1", "Schedule 2 para 1") }

test "an order's words are marked, around any reference among them" {
  tab = open_with(scheduled(gappy_order))
  expect tab.texts(css(".block .ordered"))
    == ["order of precedence", "the clauses", "any Order Form signed under", "Schedule 1"]
  expect tab.texts(css(".block .broken")) == ["Schedule 9"]
  expect tab.texts(css(".block .mentions")) == ["clause 1.1"]
  paste_contract(tab, scheduled("The clauses take precedence over the Schedules."))
  expect tab.texts(css(".block .words")) == ["The clauses take precedence over the Schedules"]
}

test "a moved tier is undone, redone and saved, until the order's words are edited" {
  set_time_limit(120s)
  tab = open_with(scheduled(usual_order))
  open_words(tab, "the clauses")
  tab.press_in("Move the clauses", "space")
  for key in ["up", "space"] { tab.press(key) }
  expect tab.texts(css(".preview")) == ["Order: the clauses, then Schedule 2, then the Schedules."]
  tab.click("Save reading")
  expect verdict(tab) == "2.1 prevails over Schedule 2 para 1"
  expect tab.texts(css(".order-card .badge")) == ["Corrected"]
  expect tab.texts(css(".order-card .words")) == ["Schedule 2", "the clauses"]

  tab.click("Undo")
  expect verdict(tab) == "Schedule 2 para 1 prevails over 2.1"
  tab.click("Redo")
  tab.reload()
  edit_text(tab, scheduled(usual_order).replace("a licence", "a lease"))
  expect verdict(tab) == "2.1 prevails over Schedule 2 para 1"

  edit_text(tab, scheduled(usual_order.replace("Schedule 2", "Schedule 3")))
  expect tab.is_visible("1 correction went with the wording that changed.")
  expect compare(tab, "2.1", "Schedule 3") == "Schedule 3 prevails over 2.1"
}

test "an empty tier can be given a schedule" {
  tab = open_with(scheduled(gappy_order))
  open_words(tab, "any Order Form signed under")
  choose(tab, "Tier 2 has", "Schedule 3")
  tab.click("Save reading")
  expect compare(tab, "2.1", "Schedule 3") == "2.1 prevails over Schedule 3"
  expect compare(tab, "Schedule 1", "Schedule 3") == "Schedule 3 prevails over Schedule 1"
  open_review(tab)
  expect tab.count(css(".doubts")) == 0
  expect tab.texts(css(".dead-ends .danger")) == ["The contract has no Schedule 9."]
}

test "a tier can be given an exception, added or removed" {
  tab = open_with(scheduled(usual_order))
  open_words(tab, "order of precedence")
  choose(tab, "Tier 1 excepts", "Schedule 2 para 2")
  tab.click("Remove tier 2")
  tab.click("Add a tier")
  choose(tab, "Tier 3 has", "2.1")
  expect tab.texts(css(".preview"))
    == ["Order: Schedule 2 (except Schedule 2 para 2), then the Schedules, then 2.1."]
}

test "an order can be confirmed, or said to be none, and that taken back" {
  tab = open_with(scheduled(usual_order))
  open_words(tab, "Schedule 2")
  tab.click("Confirm")
  expect tab.texts(css(".order-card .badge")) == ["Confirmed"]
  tab.click("Correct the order in 3.1")
  tab.click("It’s no order")
  tab.click("Save reading")
  expect tab.count(css(".standing")) == 0
  expect verdict(tab) == "Nothing ranks 2.1 against Schedule 2 para 1"
  open_words(tab, "Schedule 2")
  tab.click("Back to the page’s reading")
  expect verdict(tab) == "Schedule 2 para 1 prevails over 2.1"
}

fn begin_adding(tab: BrowserTab, highest: Str) {
  tab.click("Follow 3.1")
  tab.click("Add an order")
  tab.click("Data terms come first.")
  choose(tab, "Tier 1 has", highest)
  expect tab.is_disabled("Save reading")
  choose(tab, "Tier 2 has", "the clauses")
}

test "an order that the page missed can be added to one sentence, and removed" {
  tab = open_with(scheduled("All of it binds. Data terms come first."))
  begin_adding(tab, "Schedule 2")
  tab.click("Save reading")
  expect verdict(tab) == "Schedule 2 para 1 prevails over 2.1"
  expect tab.texts(css(".order-card blockquote")) == ["Data terms come first."]
  open_words(tab, "added: order")
  tab.click("Remove this order")
  expect verdict(tab) == "Nothing ranks 2.1 against Schedule 2 para 1"
}

test "two tabs that each add an order to the same sentence keep both" {
  tab = open_with(scheduled("Data terms come first."))
  other = open_tab("/")
  begin_adding(tab, "Schedule 2")
  begin_adding(other, "Schedule 3")
  for it in [tab, other] { it.click("Save reading") }
  for it in [tab, other] {
    expect it.texts(css(".tiers li > span"))
      == ["Schedule 2", "the clauses", "Schedule 3", "the clauses"]
  }
}

test "a correction to an order that another tab has reworded is listed until it's dismissed" {
  tab = open_with(scheduled(usual_order))
  open_words(tab, "Schedule 2")
  paste_contract(open_tab("/"), scheduled(usual_order.replace("a conflict", "any conflict")))
  tab.click("It’s no order")
  tab.click("Save reading")
  expect tab.is_visible("Review lists 1 correction that the page can no longer apply.")
  open_review(tab)
  tab.click("Dismiss No order")
  expect tab.count(css(".stranded")) == 0
}

// This is what the page saved before it read orders.
test "a link's correction on words that are now an order's is listed, and an added link applies" {
  sentence = "The clauses prevail over Schedule 1."
  anchor = `{"anchor":{"label":"2","sentence":"` + sentence + `",`
  reading =
    `"reading":{"subjects":["1"],"force":"overrides","is_blanket":false,"exceptions":[],"targets":`
  saved = `{"text":"1. Pay.\n2. `
    + sentence
    + `\nSchedule 1 Fees\n1. Monthly.","corrections":[`
    + anchor
    + `"place":-1,"is_added":false,"words":{"from":12,"to":35}},`
    + reading
    + `["Schedule 1"]}},`
    + anchor
    + `"place":0,"is_added":true,"words":null},`
    + reading
    + `["2"]}}]}`
  tab = open_tab("/")
  tab.store(:local, "draft", saved)
  tab.reload()
  expect compare(tab, "1", "2") == "1 prevails over 2"
  open_review(tab)
  expect tab.texts(css(".stranded strong")) == ["1 overrides Schedule 1"]
}
