import test_tabs { BrowserTab, css, open_tab, role }

pub fn paste_contract(tab: BrowserTab, text: Str) {
  tab.click("Paste a contract")
  tab.type("Contract text", text)
  tab.click("Read it")
}

pub fn compare(tab: BrowserTab, first: Str, second: Str) -> Text {
  tab.click(role(:tab, "Compare"))
  for (field, label) in [("First clause", first), ("Second clause", second)] {
    tab.type(field, label)
    tab.press("enter")
  }

  tab.texts(css(".verdict h2")).join("")
}

pub fn open_review(tab: BrowserTab) { tab.click(css("[role=tab]", showing: "Review")) }

pub fn open_with(text: Str) -> BrowserTab {
  tab = open_tab("/")
  paste_contract(tab, text)
  tab
}
