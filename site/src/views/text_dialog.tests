import test_tabs { css, open_tab }
import ../contract/fixtures { ending_in }
import ../helpers { open_with, paste_contract }

with test_tabs

test "Escape asks before it throws away what was typed" {
  tab = open_with("1. Pay.")
  tab.click("Edit text")
  tab.type("Contract text", "1. Pay.\n2. Stop.")
  tab.press("escape")
  tab.click("Keep editing")
  expect tab.value("Contract text") == "1. Pay.\n2. Stop."
  tab.press("escape")
  tab.click("Discard")
  expect tab.count(css("dialog")) == 0 and tab.count(css(".block")) == 1
}

test "a form that was left open asks before it replaces another tab's contract" {
  tab = open_with("MINE\n1. Pay.")
  tab.click("Edit text")
  other = open_tab("/")
  paste_contract(other, "THEIRS\n1. Stop.")
  tab.click("Read it")
  expect other.texts(css(".paper h2")) == ["THEIRS"]
  tab.click("Replace it")
  expect other.texts(css(".paper h2")) == ["MINE"]
}

test "the form asks just when closing it would lose someone's text, and a no loses nothing" {
  (tab, other) = (open_with("OLD\n1. Pay."), open_tab("/"))
  (button, is_typed) = each(("Edit text", true), ("Edit text", false), ("Paste a contract", true))
  (is_overtaken, is_saved) = (each(true, false), each(true, false))
  tab.click(button)
  if is_typed { tab.type("Contract text", "MINE\n1. Go.") }
  if is_overtaken { paste_contract(other, "THEIRS\n1. Stop.") }

  (typed, saved) = (tab.value("Contract text"), other.texts(css(".paper h2")))
  if is_saved { tab.click("Read it") } else { tab.press("escape") }
  if (is_saved and is_overtaken) or (not is_saved and is_typed) {
    tab.click("Keep editing")
    expect tab.value("Contract text") == typed and other.texts(css(".paper h2")) == saved
  } else {
    expect tab.count(css("dialog")) == 0
  }
}

test "a reload asks first if the form has an edit, and not otherwise" {
  tab = open_with(ending_in("Pay."))
  tab.click("Edit text")
  tab.reload()
  expect tab.browser_messages() == []

  tab.click("Edit text")
  tab.type("Contract text", ending_in("Pay now."))
  tab.reload()
  expect tab.browser_messages() == ["Leave site?"]
}

test "a reload doesn't ask about an edit that was read, cancelled or taken back" {
  tab = open_with("1. Pay.")
  tab.click("Edit text")
  tab.type("Contract text", "1. Pay now.")
  button = each("Read it", "Cancel", "")
  if button == "" { tab.type("Contract text", "1. Pay.") } else { tab.click(button) }
  tab.reload()
  expect tab.browser_messages() == []
}
