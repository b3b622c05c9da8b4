// Checks that a reading which the words can't settle is listed as one to check, and no other is.
import ./fixtures { ending_in }
import ./helpers { contract_of, is_over, ranked, said }
import ./review { Review }

fn to_check(words: Str) -> Int { Review(contract_of(ending_in(words))).unsure.size }

test "a number of this contract's that has a document's name after it is a guess" {
  for (cited, reach, count) in [
    ("clause 2 of the Lease", "under 2 2.1 2.2 2.3", 1),
    ("Section 2 in the Order Form", "under 2 2.1 2.2 2.3", 1),
    ("Section 2 of the Master Services Agreement", "", 1),
    ("Section 2 of the Agreement", "under 2 2.1 2.2 2.3", 0),
    ("Section 365 of the Bankruptcy Code", "", 0),
  ] {
    words = "Subject to {cited}, the Supplier shall pay."
    expect (words, ranked(words), to_check(words)) == (words, "{reach}", count)
  }
}

test "so is a subject such as \"This Warranty\"" {
  words = "This Warranty is subject to clause 2.1."
  expect is_over(contract_of(ending_in(words)), "2.1", "1.1") and to_check(words) == 1
  expect to_check("This Agreement is subject to clause 2.1.") == 0
}

test "so are words of priority on the line after a list" {
  words = "The Supplier shall:\n(a) pay; and\n(b) keep backups,\nsubject always to clause 1.1."
  expect said(words) == "3.1(b) yields to 1.1?" and to_check(words) == 1
}

test "so is the rest of \"this clause\", which is the top-level one" {
  opening = each(
    "Subject to the other provisions of this clause",
    "Except as otherwise provided in this Section",
  )
  words = "{opening}, the Supplier shall pay.\n3.2 It shall keep backups."
  expect ranked(words) == "under 3 3.2" and to_check(words) == 1
}

// In each of these, words of priority govern the number.
const governing: List<Text> = [
  "Subject to CITED, pay.",
  "Pay despite clause 1 and CITED.",
  "Clause 1 prevails over CITED.",
  "CITED is subject to clause 1.",
  "CITED shall not apply.",
  "Neither clause 1 nor CITED shall apply.",
  "CITED notwithstanding, pay.",
  "Nothing in CITED limits liability.",
  "Nothing in clause 1 limits CITED.",
  "Unless CITED provides otherwise, pay.",
  "Despite anything else (other than CITED), pay.",
  "It is subject to:\n(a) notice; and\n(b) CITED.",
]

test "a document's name is doubted just where a priority governs a number that the contract has" {
  (place, is_document) = each(
    ("of the Lease", true),
    ("of the Contract", true),
    ("of the Master Services Agreement", true),
    ("of the 1996 Act", true),
    ("in the Order Form", true),
    ("in any Statement of Work", true),
    ("of this Lease", false),
    ("of these Terms", false),
    ("of the Agreement", false),
    ("in all cases", false),
    ("in the event of loss", false),
    ("in the Territory", false),
    ("in the Supplier's opinion", false),
  )
  for frame in governing + ["Pay under CITED.", "CITED applies."] {
    for (number, is_had) in [("2.1", true), ("9", false)] {
      words = frame.replace("CITED", "Section {number} {place}")
      count = if is_document and is_had and governing.has(frame) { 1 } else { 0 }
      for written in [words, words.upper_ascii()] {
        read = contract_of(ending_in("Pay. {written}"))
        expect (written, read.links.count(it => it.reference.doubt == :named_document))
          == (written, count)
      }
    }
  }
}

test "a subject's name is doubted unless it's the Agreement, the Contract or a clause" {
  (subject, count) = each(
    ("This Warranty", 1),
    ("This Lease", 1),
    ("This Data Processing Addendum", 1),
    ("This Service Level Schedule", 1),
    ("The terms of this Guarantee", 1),
    ("This Agreement", 0),
    ("This Contract", 0),
    ("This Section", 0),
    ("This", 0),
  )
  for rest in ["is subject to clause 2.1.", "shall be subject to:\n(a) clause 2.1."] {
    for words in ["{subject} {rest}", "{subject} {rest}".upper_ascii()] {
      expect (words, to_check(words)) == (words, count)
    }
  }

  expect to_check("Anything in this Amendment notwithstanding, pay.") == 0
}

test "words after a list are doubted just if they begin a line, and go to its last item" {
  (first, last) = each(("(a)", "(b)"), ("(i)", "(ii)"), ("3.1.1", "3.1.2"))
  words = each(
    "subject to clause 1.1.",
    "but notwithstanding any other provision.",
    "and nothing in clause 2 limits that.",
  )
  for (layout, count) in [
    ("{first} pay; and\n{last} stop,\n{words}", 1),
    ("{first} pay; and\n{last} stop\n  {words}\n3.2 Go.", 1),
    ("{first} pay; and\n{last} stop, {words}", 0),
    ("{first} pay; and\n{last} {words}", 0),
    ("{first} pay,\n{words}\n{last} stop.", 0),
  ] {
    expect (layout, to_check("It shall:\n{layout}")) == (layout, count)
  }

  expect said("It shall:\n(a) pay; and\n(b) stop,\n\n{words}").starts_with("3.1 ")
  expect to_check("It shall:\n(a) pay; and\n(b) stop,\n\n{words}") == 0
  expect to_check("It shall pay,\n{words}") == 0
}

test "the rest of this clause is the top-level one, from any depth" {
  (words, verb) = each(
    ("Subject to the other provisions of this clause, pay.", "yields to"),
    ("Unless otherwise stated in this Section, pay.", "yields to"),
    ("Unless this clause provides otherwise, pay.", "yields to"),
    ("Subject to the rest of this clause, pay.", "yields to"),
    ("Notwithstanding any other provision of this Section, pay.", "overrides"),
    ("Despite anything to the contrary in this clause, pay.", "overrides"),
  )
  expect said(words) == "3.1 {verb} 3?"
  expect said("Go.\n3.1.1 It shall:\n(a) Pay. {words}") == "3.1.1(a) {verb} 3?"

  // In the top-level clause itself there's nothing to rank, but that's no reference to nothing.
  expect said("Go.\n4. {words}") == "4 mentions 4?"
  expect Review(contract_of(ending_in("Go.\n4. {words}"))).problem_count() == 0
}

test "a number, or another word for it, leaves no doubt which clause is meant" {
  expect said("Subject to the other provisions of this clause 3, pay.") == "3.1 yields to 3"
  expect said("Subject to the other provisions of this Article, pay.") == "3.1 yields to 3"
  expect said("Any other liability under this clause is subject to clause 2.") == "3.1 yields to 2"
}
