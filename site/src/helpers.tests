import test_tabs { BrowserTab, css, open_tab, role }

pub fn paste_contract(tab: BrowserTab, text: Str) {
  tab.click("Paste a contract")
  tab.type("Contract text", text)
  tab.click("Read it")
}

pub fn compare(tab: BrowserTab, first: Str, second: Str) -> Text {
  tab.click(role(:tab, "Compare"))
  for (field, label) in [("First clause", first), ("Second clause", second)] {
    tab.type(field, label)
    tab.press("enter")
  }

  tab.texts(css(".verdict h2")).join("")
}

pub fn open_review(tab: BrowserTab) { tab.click(css("[role=tab]", showing: "Review")) }

pub fn open_with(text: Str) -> BrowserTab {
  tab = open_tab("/")
  paste_contract(tab, text)
  tab
}

// Opens the page on what its first edition saved, after the sentence's references at these places
// were each corrected to "3 overrides 1".
pub fn open_first_edition(sentence: Str, places: [Int]) -> BrowserTab {
  corrections = places.map(place => {
    `{"anchor":{"label":"3","sentence":"`
      + sentence
      + `","place":`
      + "{place}"
      + `,"is_added":false},`
      + `"reading":{"subjects":["3"],"force":"overrides","targets":["1"],"is_blanket":false,"exceptions":[]}}`
  })

  text = `1. Pay.\n2. Caps\n2.1 A.\n2.2 B.\n2.3 C.\n3. ` + sentence
  tab = open_tab("/")
  tab.store(
    :local,
    "draft",
    `{"text":"` + text + `","corrections":[` + corrections.join(",") + "]\}",
  )
  tab.reload()
  tab
}

pub fn choose(tab: BrowserTab, field: Str, label: Str) {
  tab.type(role(:field, field), label)
  tab.press("enter")
}

pub fn open_words(tab: BrowserTab, words: Str) { tab.click(css(".block .words", text: words)) }

pub fn edit_text(tab: BrowserTab, text: Str) {
  tab.click("Edit text")
  tab.type("Contract text", text)
  tab.click("Read it")
}

pub fn tier(tab: BrowserTab, title: Str) -> List<Text> {
  tab.texts(css(`.diagram [aria-label="` + title + `"] :is(.node b, .tag)`))
}

pub fn cards(tab: BrowserTab, title: Str) -> List<Text> {
  tab.texts(css(`section[aria-label="` + title + `"] strong`))
}
