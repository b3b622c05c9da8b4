import test_tabs { css, open_tab }
import ../contract/fixtures {
  articles, capped, despite_all, ending_in, indemnity, licence, parts, reworded_in,
}
import ../helpers { compare, open_review, open_with, paste_contract }

with test_tabs

test "the sample's conflict, circle, dead end and doubts are all listed" {
  tab = open_tab("/")
  open_review(tab)
  expect tab.texts(css(".review-top h2")) == ["3 things to settle"]
  expect tab.texts(css("[role=tab] .badge")) == ["3"]
  expect tab.texts(css(".rivals .danger")) == ["Conflicts with 6.4.", "Conflicts with 4.2."]
  expect tab.texts(css(".circle hgroup p")) == ["3.2 over 7.2 over 3.3 over 3.2"]
  expect tab.texts(css(".circle blockquote .words"))
    == ["Subject to clause 3.2", "Except as provided in clause 7.2", "subject to clause 3.3"]
  expect tab.texts(css(".dead-ends .danger")) == ["The contract has no clause 5.4."]
  expect tab.texts(css(".doubts strong")) == ["1.2 mentions 8.1", "7.1 mentions 2.1"]
}

test "rivals are quoted exactly, and one that's excepted is no rival" {
  tab = open_with("""
    1. NOTWITHSTANDING anything else, the “Fees” are due.
    2. This clause overrides all other provisions (other than clause 3).
    3. Nothing in this Agreement limits liability for fraud.
    """)
  open_review(tab)
  expect tab.texts(css(".rivals blockquote")) == [
    "NOTWITHSTANDING anything else, the “Fees” are due.",
    "This clause overrides all other provisions (other than clause 3).",
    "Nothing in this Agreement limits liability for fraud.",
  ]
  expect tab.texts(css(".rivals .danger"))
    == ["Conflicts with 2 and 3.", "Conflicts with 1.", "Conflicts with 1."]
}

test "a sound contract has nothing to settle" {
  tab = open_with("1. Pay.\n2. Subject to clause 1, stop.")
  open_review(tab)
  expect tab.texts(css(".review-top h2")) == ["Nothing to settle"]
  expect tab.count(css(".finding")) == 0 and tab.count(css("[role=tab] .badge")) == 0
}

test "the memo has each finding with its words" {
  tab = open_with("DEAL\n1. Subject to clause 2, pay.\n2. Subject to clauses 1 and 9, stop.")
  open_review(tab)
  tab.click("Download as a memo")
  expect tab.downloads().map(file => file.text()) == [
    """
      Review of priorities: DEAL

      CIRCULAR PRIORITY: 1 over 2 over 1

      2 yields to 1 and 9.
        2: “Subject to clauses 1 and 9, stop.”

      1 yields to 2.
        1: “Subject to clause 2, pay.”

      REFERENCES TO NOTHING

      2 yields to 1 and 9. The contract has no clause 9.
        2: “Subject to clauses 1 and 9, stop.”

      """,
  ]
}

test "an item in running text is told apart from one that isn't there" {
  tab = open_with("1. Pay (a) rent and (b) tax.\n2. Despite clause 1(b), wait. See clause 1(c).")
  open_review(tab)
  expect tab.texts(css(".dead-ends .danger")) == [
    "The (b) in 1 is in running text. To rank it, edit the text so that it begins a line.",
    "The contract has no clause 1(c).",
  ]
}

test "the memo quotes rivals, and lists what's doubtful" {
  tab = open_with("""
    1. Despite anything else, pay.
    2. This clause overrides everything. Without limiting clause 1, stop.
    """)
  open_review(tab)
  tab.click("Download as a memo")
  expect tab.downloads()[0].text().split_text("\n\n") == [
    "Review of priorities: Untitled contract",
    "CLAUSES THAT EACH CLAIM TO OVERRIDE EVERYTHING",
    "1 overrides every other clause. Conflicts with 2.\n  1: “Despite anything else, pay.”",
    "2 overrides every other clause. Conflicts with 1.\n  2: “This clause overrides everything.”",
    "READINGS TO CHECK",
    "2 mentions 1. Wording like this is sometimes meant to give priority, and sometimes isn’t.\n  2: “Without limiting clause 1, stop.”\n",
  ]
}

test "claims to override everything conflict in everyday wording too" {
  first = "Notwithstanding any other term or condition of this Agreement, the Supplier shall pay for lost data."
  second = "Notwithstanding anything to the contrary in this Master Services Agreement, nobody pays for lost data."
  tab = open_with(ending_in("{first}\n3.2 {second}"))
  expect compare(tab, "3.1", "3.2") == "3.1 and 3.2 conflict"
  expect compare(tab, "3.1", "2.1") == "3.1 prevails over 2.1"
  open_review(tab)
  expect tab.texts(css(".review-top h2")) == ["1 thing to settle"]
  expect tab.texts(css(".rivals blockquote")) == [first, second]
}

test "a guess at which clause yields is a reading to check" {
  tab = open_with(
    ending_in("The Supplier's obligations under clause 1.1 are subject to clause 2.1.")
  )
  expect compare(tab, "3.1", "2.1") == "2.1 prevails over 3.1"
  open_review(tab)
  expect tab.texts(css(".doubts strong")) == ["3.1 yields to 2.1"]
  expect tab.texts(css(".review-top h2")) == ["1 reading to check"]
    and tab.count(css(".success")) == 0
  tab.click("Confirm 3.1 yields to 2.1")
  expect tab.count(css(".doubts")) == 0
  expect tab.texts(css(".review-top h2")) == ["Nothing to settle"]
    and tab.count(css(".success")) == 1
}

test "a clause that's plainly the subject is no guess" {
  tab = open_with(ending_in("Clause 1.1 is subject to clause 2.1."))
  expect compare(tab, "1.1", "2.1") == "2.1 prevails over 1.1"
  open_review(tab)
  expect tab.texts(css(".review-top h2")) == ["Nothing to settle"]
    and tab.count(css(".doubts")) == 0
}

const outer_claim =
  "Notwithstanding any other provision of this Agreement, the Supplier shall pay for lost data."

const inner_claim =
  "Notwithstanding any other provision of this Agreement, nobody pays for lost email."

test "a clause and its own subclause conflict if each claims to override everything" {
  tab = open_with(ending_in("{outer_claim}\n3.1.1 {inner_claim}"))
  expect compare(tab, "3.1", "3.1.1") == "3.1 and 3.1.1 conflict"
  expect compare(tab, "3.1", "2.1") == "3.1 prevails over 2.1"
  expect compare(tab, "3.1.1", "2.1") == "3.1.1 prevails over 2.1"
  open_review(tab)
  expect tab.texts(css(".review-top h2")) == ["1 thing to settle"]
  expect tab.texts(css(".rivals blockquote")) == [outer_claim, inner_claim]
}

test "they don't if one excepts the other, or if the subclause claims less" {
  (outer, inner, verdict) = each(
    (", but subject to clause 3.1.1", "any other provision", "3.1.1 prevails over 3.1"),
    ("", "clause 3.1", "3.1.1 prevails over 3.1"),
    ("", "any other provision, but subject to clause 3.1", "3.1 prevails over 3.1.1"),
    ("", "any other provision (other than clause 3.1)", "Nothing ranks 3.1 against 3.1.1"),
  )
  first = outer_claim.replace("Agreement", "Agreement{outer}")
  tab = open_with(ending_in("{first}\n3.1.1 Notwithstanding {inner}, nobody pays."))
  expect compare(tab, "3.1", "3.1.1") == verdict
  open_review(tab)
  expect tab.texts(css(".review-top h2")) == ["Nothing to settle"]
}

test "a list's item is quoted with the words that open the list" {
  tab = open_with(ending_in("Payment is subject to:\n(a) clause 2.1; and\n(b) clause 9."))
  expect compare(tab, "3.1", "2.1") == "2.1 prevails over 3.1"
  expect tab.texts(css(".ladder blockquote")) == ["Payment is subject to: … clause 2.1; and"]
  open_review(tab)
  expect tab.texts(css(".dead-ends blockquote")) == ["Payment is subject to: … clause 9."]
}

test "Sections and Parts can be compared by their names, and make nothing to settle" {
  tab = open_with(articles)
  expect compare(tab, "Article 1 Section 2", "Article 2 Section 1")
    == "Article 2 Section 1 prevails over Article 1 Section 2"
  expect compare(tab, "Section 1", "Article 2")
    == "Nothing ranks Article 1 Section 1 against Article 2"
  open_review(tab)
  expect tab.texts(css(".review-top h2")) == ["Nothing to settle"]

  paste_contract(tab, parts)
  expect compare(tab, "1.1", "Schedule 1 Part 2 para 1")
    == "Schedule 1 Part 2 para 1 prevails over 1.1"
}

test "a correction that was saved under a Section's old number is listed, and ranks nothing" {
  tab = open_with("1. Pay.\n2. Subject to Article II, it shall keep backups.")
  open_review(tab)
  tab.click("Correct 2 yields to 2")
  tab.click("Overrides")
  tab.click("Save reading")
  saved = tab.stored(:local, "draft") else panic("the draft is saved")
  before = `1. Pay.\n2. Subject to Article II, it shall keep backups.`
  tab.store(:local, "draft", saved.replace(before, articles.replace("\n", `\n`)))
  tab.reload()
  expect compare(tab, "Article 1 Section 2", "Article 2")
    == "Article 2 prevails over Article 1 Section 2"
  open_review(tab)
  expect tab.texts(css(".stranded strong")) == ["2 overrides 2"]
}

test "a circle is listed despite an invisible mark and a line break" {
  tab = open_with(licence([
    "2.1 LIABILITY IS CAPPED, EXCEPT AS PROVIDED IN\nSECTION 2.2.",
    "2.2 Subject to clause \u{200E}2.1, lost profit is excluded.",
  ]))
  open_review(tab)
  expect tab.texts(css(".review-top h2")) == ["1 thing to settle"]
  expect tab.texts(css(".circle blockquote .words"))
    == ["Subject to clause 2.1", "EXCEPT AS PROVIDED IN SECTION 2.2"]
}

test "a circle is listed despite an example in a list, and the whole list is quoted" {
  tab = open_with(reworded_in(capped, [indemnity, "1.1 Subject to clause 2.1, it shall pay."]))
  open_review(tab)
  expect tab.texts(css(".review-top h2")) == ["1 thing to settle"]
  expect tab.texts(css(".circle blockquote .words")).sorted()
    == ["Subject to clause 2.1", "Subject to clause 3 (including clause 3.2) and clause 1.1"]
}

test "a clause that's said to prevail is a rival, and is quoted in the words that say so" {
  said = "{despite_all}, clause 2.1 shall prevail."
  claimed = "{despite_all}, fraud is uncapped."
  tab = open_with(licence(["2.3 {claimed}", "3.1 {said}"]))
  expect compare(tab, "2.1", "3.1") == "2.1 prevails over 3.1"
  open_review(tab)
  expect tab.texts(css(".rivals blockquote")) == [claimed, said]
  expect tab.texts(css(".rivals .danger")) == ["Conflicts with 2.1.", "Conflicts with 2.3."]
}
