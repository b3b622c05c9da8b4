import test_tabs { css, open_tab, role }
import ./helpers { open_with }

with test_tabs

test "a pasted contract is shown whole, with each reference marked by its kind" {
  tab = open_with(
    "LEASE\n1. Rent\n1.1 Pay, subject to clause 2.\n2. Despite clause 7, see clause 1.1."
  )
  expect tab.texts(css(".paper h2")) == ["LEASE"]
  expect tab.texts(css(".block > p"))
    == ["Rent", "Pay, subject to clause 2.", "Despite clause 7, see clause 1.1."]
  expect tab.texts(css(".block .yields")) == ["subject to clause 2"]
  expect tab.texts(css(".block .broken")) == ["Despite clause 7"]
  expect tab.texts(css(".block .mentions")) == ["clause 1.1"]
  tab.reload()
  expect tab.texts(css(".paper h2")) == ["LEASE"]
}

test "text with no numbered clauses is refused, and cancelling keeps the contract" {
  tab = open_tab("/")
  tab.click("Paste a contract")
  expect tab.is_disabled("Read it")
  tab.type("Contract text", "Just a letter.")
  expect tab.is_disabled("Read it") and tab.has_text(css("dialog"), "No numbered clauses found.")
  tab.type("Contract text", "1. One.\n1.1 Two.")
  expect tab.is_visible("2 clauses found.")
  tab.click("Cancel")
  expect tab.texts(css(".paper h2")) == ["MANAGED HOSTING AGREEMENT"]
}

test "a text file can be opened, and any other kind is refused" {
  tab = open_tab("/")
  tab.click("Paste a contract")
  tab.add_file("deal.docx", "application/zip", [80, 75, 0, 255])
  tab.drop_files("Contract text", ["deal.docx"])
  expect tab.has_text(css("dialog"), "That isn’t a plain text file.")
  tab.add_file("deal.txt", "text/plain", "DEAL\n1. Pay.".bytes)
  tab.drop_files("Contract text", ["deal.txt"])
  tab.click("Read it")
  expect tab.texts(css(".paper h2")) == ["DEAL"]
}

test "the sample can be brought back" {
  tab = open_with("1. Pay.")
  expect tab.texts(css(".paper h2")) == ["Untitled contract"]
  tab.click("Paste a contract")
  tab.click("Use the sample")
  tab.click("Read it")
  expect tab.texts(css(".paper h2")) == ["MANAGED HOSTING AGREEMENT"]
}
