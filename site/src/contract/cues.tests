// Checks the ways to put words of priority, which should each read as the plainest does.
import ./helpers { over_all, ranked, said }

test "\"unless it provides otherwise\" and \"subject as provided in\" yield" {
  expect ranked("Unless clause 2.1 provides otherwise, the Supplier shall pay.") == "under 2.1"
  expect ranked("Subject as provided in clause 2.1, the Supplier shall pay.") == "under 2.1"
}

test "\"neither shall apply\" overrides both" {
  expect ranked("Neither clause 2.1 nor clause 2.2 shall apply to lost data.") == "over 2.1 2.2"
}

// Each phrase, and plainer words that mean the same of the clauses CITED.
const alike: List<(Text, Text)> = [
  ("Unless CITED provides otherwise, pay.", "Subject to CITED, pay."),
  ("Pay, unless CITED expressly states otherwise.", "Subject to CITED, pay."),
  ("Unless CITED otherwise requires, pay.", "Subject to CITED, pay."),
  ("Unless CITED shall provide to the contrary, pay.", "Subject to CITED, pay."),
  ("Clause 3 applies unless CITED says otherwise.", "Clause 3 is subject to CITED."),
  ("Subject as provided in CITED, pay.", "Subject to CITED, pay."),
  ("Pay, subject always as otherwise set out in CITED.", "Subject to CITED, pay."),
  ("Clause 3 is subject as stated in CITED.", "Clause 3 is subject to CITED."),
  (
    "Neither clause 1 nor CITED shall apply to data.",
    "Clause 1 and CITED shall not apply to data.",
  ),
  ("If so, neither CITED nor clause 1 applies.", "If so, CITED and clause 1 do not apply."),
  (
    "Neither clause 1 nor 1.1 nor CITED will apply to clause 3.",
    "Clause 1 and 1.1 and CITED will not apply to clause 3.",
  ),
  (
    "Despite anything else (exclusive of CITED), pay.",
    "Despite anything else (other than CITED), pay.",
  ),
  ("Despite clause 2, exclusive of CITED, pay.", "Despite clause 2, other than CITED, pay."),
  (
    "Despite clauses 2 (Exclusive of CITED) and 1, pay.",
    "Despite clauses 2 (Other than CITED) and 1, pay.",
  ),
]

test "a set phrase means what plainer words do, however its clauses are cited" {
  cited = each(
    "clause 2.1",
    "Section 2.1 (Cap)",
    "clauses 2.1 to 2.2",
    "clause 2.1 or clause 2.3",
    "clause 2.1 of this Agreement",
    "the provisions of clause 2.1",
    "clause 9",
  )
  for (phrase, plain) in alike {
    (words, meant) = (phrase.replace("CITED", cited), said(plain.replace("CITED", cited)))
    expect meant != "" and (words, said(words)) == (words, meant)
    expect (words, said(words.upper_ascii())) == (words, meant)
  }
}

test "words of priority still rank when they're interrupted, or set by a printer" {
  expect ranked("Subject in all respects to clause 2.1, pay.") == "under 2.1"
  expect ranked("Subject to, and in accordance with, clause 2.1, pay.") == "under 2.1"
  expect ranked("This clause shall prevail in the event of any conflict with any other provision.")
    == over_all
  expect ranked("In the event of any con\u{fb02}ict, this clause prevails.") == over_all
  expect ranked("Except as speci\u{fb01}ed in clause 2.1, pay.") == "under 2.1"
}

test "an aside changes nothing, wherever it comes in the words of priority" {
  aside = each(
    ", however,",
    ", in the case of refunds,",
    " in all respects",
    " also",
    " (where relevant)",
  )
  for (words, reach) in [
    ("SubjectASIDE to clause 2.1, pay.", "under 2.1"),
    ("Subject toASIDE clause 2.1, pay.", "under 2.1"),
    ("This clause is subjectASIDE to clause 2.1.", "under 2.1"),
    ("This clause is not subjectASIDE to clause 2.1.", "over 2.1"),
    ("This clause prevailsASIDE over clause 2.1.", "over 2.1"),
    ("Clause 2.1 prevailsASIDE if it conflicts with this clause.", "under 2.1"),
    ("It shall keep the data subjectASIDE to clause 2.1.", "under 2.1"),
  ] {
    sentence = words.replace("ASIDE", aside)
    expect (sentence, ranked(sentence)) == (sentence, "{reach}")
  }
}

test "words that only look like these rank nothing" {
  words = each(
    "Unless clause 2.1 applies, pay.",
    "Unless clause 2.1 provides a remedy, pay.",
    "It has the same subject as clause 2.1.",
    "If neither clause 2.1 nor clause 2.2 applies, pay.",
    "Neither clause 2.1 nor clause 2.2 shall survive.",
  )
  expect not said(words).contains("overrides") and not said(words).contains("yields")
}
