import test_tabs { BrowserTab, open_tab }

pub fn paste_contract(tab: BrowserTab, text: Str) {
  tab.click("Paste a contract")
  tab.type("Contract text", text)
  tab.click("Read it")
}

pub fn open_with(text: Str) -> BrowserTab {
  tab = open_tab("/")
  paste_contract(tab, text)
  tab
}
