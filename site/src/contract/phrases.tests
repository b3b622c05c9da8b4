// Checks that a set phrase is read as the plainer words that it stands for are.
import ./helpers { ranked, said }

test "\"unless it provides otherwise\" and \"subject as provided in\" yield" {
  expect ranked("Unless clause 2.1 provides otherwise, the Supplier shall pay.") == "under 2.1"
  expect ranked("Subject as provided in clause 2.1, the Supplier shall pay.") == "under 2.1"
}

test "\"neither shall apply\" overrides both" {
  expect ranked("Neither clause 2.1 nor clause 2.2 shall apply to lost data.") == "over 2.1 2.2"
}

test "\"exclusive of\" makes an exception" {
  expect ranked("Subject to clause 2 (exclusive of clause 2.1), the Supplier shall pay.")
    == "under 2 2.2 2.3"
}

test "the latter or the former prevails, which is a reading to check" {
  words = "If clause 1.1 conflicts with clause 2.1, the latter prevails."
  expect said(words) == "2.1 overrides 1.1?"
  expect said(words.replace("latter", "former")) == "1.1 overrides 2.1?"
}

// Each phrase, and plainer words that mean the same of the clauses CITED.
const alike: List<(Text, Text)> = [
  ("Unless CITED provides otherwise, pay.", "Subject to CITED, pay."),
  ("Pay, unless CITED expressly states otherwise.", "Subject to CITED, pay."),
  ("Unless CITED otherwise requires, pay.", "Subject to CITED, pay."),
  ("Unless CITED shall provide to the contrary, pay.", "Subject to CITED, pay."),
  ("Clause 3 applies unless CITED says otherwise.", "Clause 3 is subject to CITED."),
  ("Subject as provided in CITED, pay.", "Subject to CITED, pay."),
  ("Pay, subject always as otherwise set out in CITED.", "Subject to CITED, pay."),
  ("Clause 3 is subject as stated in CITED.", "Clause 3 is subject to CITED."),
  (
    "Neither clause 1 nor CITED shall apply to data.",
    "Clause 1 and CITED shall not apply to data.",
  ),
  ("If so, neither CITED nor clause 1 applies.", "If so, CITED and clause 1 do not apply."),
  (
    "Neither clause 1 nor 1.1 nor CITED will apply to clause 3.",
    "Clause 1 and 1.1 and CITED will not apply to clause 3.",
  ),
  (
    "Despite anything else (exclusive of CITED), pay.",
    "Despite anything else (other than CITED), pay.",
  ),
  ("Despite clause 2, exclusive of CITED, pay.", "Despite clause 2, other than CITED, pay."),
  (
    "Despite clauses 2 (Exclusive of CITED) and 1, pay.",
    "Despite clauses 2 (Other than CITED) and 1, pay.",
  ),
]

test "a set phrase means what plainer words do, however its clauses are cited" {
  cited = each(
    "clause 2.1",
    "Section 2.1 (Cap)",
    "clauses 2.1 to 2.2",
    "clause 2.1 or clause 2.3",
    "clause 2.1 of this Agreement",
    "the provisions of clause 2.1",
    "clause 9",
  )
  for (phrase, plain) in alike {
    (words, meant) = (phrase.replace("CITED", cited), said(plain.replace("CITED", cited)))
    expect meant != "" and (words, said(words)) == (words, meant)
    expect (words, said(words.upper_ascii())) == (words, meant)
  }
}

test "the latter and the former read as if the clause were named" {
  (former, latter) = each(
    ("clause 1.1", "clause 2.1"),
    ("clause 2.1", "this clause"),
    ("this clause", "any other provision of this Agreement"),
    ("clauses 2.1 to 2.3", "Section 1 (Services)"),
  )
  (pointer, winner) = each(("the former", former), ("the latter", latter))
  for frame in [
    "If FORMER conflicts with LATTER, WINNER prevails.",
    "In any conflict between FORMER and LATTER, WINNER shall take precedence.",
    "Where FORMER and LATTER are inconsistent, the terms of WINNER will govern.",
    "Unless clause 3 provides otherwise, if FORMER is inconsistent with LATTER, WINNER prevails.",
  ] {
    words = frame.replace("FORMER", former).replace("LATTER", latter)
    meant = said(words.replace("WINNER", winner.replace("any other provision of ", "")))
    expect meant.ends_with("?")
      and (words, said(words.replace("WINNER", pointer))) == (words, meant)
  }
}

test "they may share a word, or be named again, or follow the only clause that's named" {
  expect said("If clauses 1.1 and 2.1 conflict, the latter clause prevails.")
    == "2.1 overrides 1.1?"
  expect said("If clause 1.1 conflicts with clause 2.1, the former prevails over the latter.")
    == "1.1 overrides 2.1?"
  expect said("If clause 1.1 conflicts with clause 2.1, the former prevails over clause 2.")
    == "1.1 overrides 2?"
  expect said("In a conflict with clause 2.1, the latter prevails.") == "3.1 yields to 2.1?"
}

test "words that only look like these rank nothing" {
  words = each(
    "Unless clause 2.1 applies, pay.",
    "Unless clause 2.1 provides a remedy, pay.",
    "It has the same subject as clause 2.1.",
    "If neither clause 2.1 nor clause 2.2 applies, pay.",
    "Neither clause 2.1 nor clause 2.2 shall survive.",
    "If clause 1.1 or clause 2.1 conflicts with the Order Form, the latter prevails.",
    "In a conflict between clauses 1.1 and 2.1 and the Order Form, the latter prevails.",
    "If the Order Form conflicts with clause 2.1, the former prevails.",
  )
  expect not said(words).contains("overrides") and not said(words).contains("yields")
}
