import test_tabs { css, open_tab }
import ./helpers { compare, open_with, paste_contract }

with test_tabs

test "a pasted contract is shown whole, with each reference marked by its kind" {
  tab = open_with(
    "LEASE\n1. Rent\n1.1 Pay, subject to clause 2.\n2. Despite clause 7, see clause 1.1."
  )
  expect tab.texts(css(".paper h2")) == ["LEASE"]
  expect tab.texts(css(".block > p"))
    == ["Rent", "Pay, subject to clause 2.", "Despite clause 7, see clause 1.1."]
  expect tab.texts(css(".block .yields")) == ["subject to clause 2"]
  expect tab.texts(css(".block .broken")) == ["Despite clause 7"]
  expect tab.texts(css(".block .mentions")) == ["clause 1.1"]
  tab.reload()
  expect tab.texts(css(".paper h2")) == ["LEASE"]
}

test "text with no numbered clauses is refused, and cancelling keeps the contract" {
  tab = open_tab("/")
  tab.click("Paste a contract")
  expect tab.is_disabled("Read it")
  tab.type("Contract text", "Just a letter.")
  expect tab.is_disabled("Read it") and tab.has_text(css("dialog"), "No numbered clauses found.")
  tab.type("Contract text", "1. One.\n1.1 Two.")
  expect tab.is_visible("2 clauses found.")
  tab.click("Cancel")
  expect tab.texts(css(".paper h2")) == ["MANAGED HOSTING AGREEMENT"]
}

test "a text file can be opened, and any other kind is refused" {
  tab = open_tab("/")
  tab.click("Paste a contract")
  tab.add_file("deal.docx", "application/zip", [80, 75, 0, 255])
  tab.drop_files("Contract text", ["deal.docx"])
  expect tab.has_text(css("dialog"), "That isn’t a plain text file.")
  tab.add_file("deal.txt", "text/plain", "DEAL\n1. Pay.".bytes)
  tab.drop_files("Contract text", ["deal.txt"])
  tab.click("Read it")
  expect tab.texts(css(".paper h2")) == ["DEAL"]
}

test "the sample can be brought back" {
  tab = open_with("1. Pay.")
  expect tab.texts(css(".paper h2")) == ["Untitled contract"]
  tab.click("Paste a contract")
  tab.click("Use the sample")
  tab.click("Read it")
  expect tab.texts(css(".paper h2")) == ["MANAGED HOSTING AGREEMENT"]
}

test "undo brings back a contract that was replaced, with its corrections" {
  tab = open_tab("/")
  expect tab.is_disabled("Undo") and tab.is_disabled("Redo")
  tab.click("Correct 6.2 overrides 6.1")
  tab.click("Only mentions")
  tab.click("Save reading")
  paste_contract(tab, "1. Pay.")
  tab.click("Undo")
  expect compare(tab, "6.1", "6.2") == "Nothing ranks 6.1 against 6.2"
  tab.click("Undo")
  expect tab.texts(css(".verdict h2")) == ["6.2 prevails over 6.1"] and tab.is_disabled("Undo")
  tab.click("Redo")
  tab.click("Redo")
  expect tab.texts(css(".paper h2")) == ["Untitled contract"] and tab.count(css(".verdict")) == 0
}

test "undo can't erase what another tab has done" {
  tab = open_with("1. Mine.")
  paste_contract(open_tab("/"), "THEIRS\n1. Theirs.")
  expect tab.texts(css(".paper h2")) == ["THEIRS"] and tab.is_disabled("Undo")
}

test "a contract that the browser can't save can still be read and corrected" {
  tab = open_tab("/")
  tab.set_storage_full(true)
  paste_contract(tab, "1. Pay now.\n2. Despite clause 1, wait.")
  tab.click("Correct 2 overrides 1")
  tab.click("Yields to")
  tab.click("Save reading")
  expect compare(tab, "1", "2") == "1 prevails over 2"
}

test "the outline marks the clauses with something to settle, and leads to them" {
  tab = open_tab("/")
  tab.resize(1400, 900)
  expect tab.texts(css(".contents .entry:has(+ .dot)")) == [
    "3 Fees",
    "4 Data",
    "5 Intellectual Property",
    "6 Liability",
    "6.4 Excluded Losses",
    "7 Termination",
  ]
  tab.click(css(".entry", text: "6.3 Refunds"))
  expect tab.texts(css(".node.center b")) == ["6.3"]
}

test "on a phone the contract is a tab, and every tab fits" {
  tab = open_tab("/")
  tab.resize(390, 800)
  for name in ["Follow", "Compare", "Review", "All links", "Contract"] {
    tab.click(css("[role=tab]", showing: name))
    expect not tab.overflows_horizontally(css("html"))
      and not tab.overflows_horizontally(css(".panel"))
  }

  tab.click("Follow 3.2")
  expect tab.texts(css(".node.center b")) == ["3.2"]
  tab.click(css("[role=tab]", showing: "Contract"))
  tab.resize(1000, 800)
  expect tab.count(css(".paper")) == 1 and tab.texts(css(".node.center b")) == ["3.2"]
}

test "the page survives whatever is clicked and typed" {
  set_time_limit(5m)
  tab = open_tab("/")
  tab.run_random_steps(150)
}

test "a saved draft that has no clauses leaves every tab usable" {
  tab = open_tab("/")
  paste_contract(tab, "1. Pay.")
  saved = tab.stored(:local, "draft") else panic("the draft is saved")
  tab.store(:local, "draft", saved.replace("1. Pay.", ""))
  for name in ["Compare", "Review", "All links", "Follow"] {
    tab.click(css("[role=tab]", showing: name))
  }

  expect tab.count(css(".block")) == 0
  paste_contract(tab, "1. Pay.")
  expect tab.texts(css(".node.center b")) == ["1"]
}
