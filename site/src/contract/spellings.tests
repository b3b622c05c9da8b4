// Checks that each way to cite a clause finds it, and that a broken citation is listed.
import ./contract { summary }
import ./fixtures { ending_in, licence }
import ./helpers { check, contract_of, is_over, links_in }
import ./memo
import ./review { Review }

// The licence's top-level numbers are written as "2.0" is, and these words are clause 3's own.
fn with_zeros(words: Str) -> Text {
  licence(["2.1 Liability is capped for:\n(a) lost data."])
    .replace("2. Liability", "2.0 Liability")
    .replace("1. Licence", "1.0 Licence")
    .replace("3. Fees", "3.0 {words}")
    .replace("daily.", "daily.\n2. Backups are weekly.")
}

test "a number that's counted within an article or a schedule isn't the contract's own" {
  expect links_in(with_zeros("Subject to Schedule 1, paragraph 2, pay."))
    == ["3 yields to Schedule 1 para 2"]
  expect links_in(with_zeros("Subject to Section 1 of Article II, pay.")) == ["3 yields to 2.1"]
  expect links_in(with_zeros("Subject to Schedule 1, Section 2 applies."))
    == ["3 yields to Schedule 1", "3 mentions 2"]
  expect links_in(with_zeros("Subject to Schedule 1, Section 1 and Section 2, pay."))
    == ["3 yields to Schedule 1, 1 and 2"]
}

test "a clause that's there isn't called missing" {
  expect links_in(with_zeros("NOTWITHSTANDING SECTION 2.1(A), PAY.")) == ["3 overrides 2.1(a)"]
  expect links_in(with_zeros("Subject to Section 2.0, pay.")) == ["3 yields to 2"]
}

test "a cross-reference that a word processor has lost is a reference to nothing" {
  read = contract_of(with_zeros("Subject to clause Error! Reference source not found., pay."))
  expect Review(read).dead_ends.size == 1
}

const frames: List<Text> = ["Subject to CITED, pay.", "Pay despite CITED.", "See CITED."]

test "each way to cite a clause finds just that clause, in capitals or not" {
  (cited, label) = each(
    ("Section 2.0", "2"),
    ("Article II", "2"),
    ("Section 1 of Article II", "2.1"),
    ("Section 2.1 of Article 2", "2.1"),
    ("Article II, Section 1", "2.1"),
    ("Article 2, Section 2.1", "2.1"),
    ("Section 2.1(a)", "2.1(a)"),
    ("paragraph (a) of Section 2.1", "2.1(a)"),
    ("Article II, Section 1(a)", "2.1(a)"),
    ("clause [2.2]", "2.2"),
    ("paragraph 2 of Schedule 1", "Schedule 1 para 2"),
    ("Schedule 1, paragraph 2", "Schedule 1 para 2"),
    ("Schedule 1 Section 2", "Schedule 1 para 2"),
  )
  for frame in frames {
    words = frame.replace("CITED", cited)
    for written in [words, words.upper_ascii()] {
      expect (
        written,
        contract_of(with_zeros(written)).links.flat_map(link => link.reading.targets).join("; "),
      ) == (written, "{label}")
    }
  }
}

test "each kind of gap where a number should be is listed, in its own words" {
  gap = each("Error! Reference source not found", "[●]", "[ ]", "[X]", "[insert number]")
  for frame in frames {
    read = contract_of(with_zeros(frame.replace("CITED", "clause {gap}")))
    expect Review(read).dead_ends.flat_map(it => it.missing) == ["clause {gap}"]
  }
}

test "a list goes on after such a gap" {
  reworded: List<Text> = ["3.1 Subject to clause [●] and clause 2.1, it shall pay."]
  check(reworded, ["2.1 >> 3.1"], to_settle: 1)

  read = contract_of(licence(reworded))
  expect Review(read).dead_ends.map(it => memo.dead_end_note(read, it.missing))
    == ["The contract has no clause [●]."]
}

test "a number that ends in a small letter is a clause, or else a reference to nothing" {
  text = ending_in("Subject to clause 2.1a, the Supplier shall pay.")
  expect Review(contract_of(text)).dead_ends.map(it => it.missing) == [["2.1a"]]

  read = contract_of(text.replace("2.2 Lost", "2.1a Refunds are capped.\n2.2 Lost"))
  expect Review(read).is_clear() and is_over(read, "2.1a", "3.1")
}

// Each clause's label and depth, and then each reading and each missing number.
fn nested_and_read(text: Str) -> Text {
  read = contract_of(text)
  parts = read.outline.clauses.map(it => "{it.label} at {it.depth}")
    + read.links.map(link => summary(link.reading))
    + Review(read).dead_ends.flat_map(it => it.missing)
  parts.join("; ")
}

test "a small letter after a number reads just as a capital does" {
  clauses = each("", "2.1A Refunds.\n", "2.1A Refunds:\n(b) fees.\n2.1A.1 Tax.\n", "2A. Refunds.\n")
  cited = each(
    "clause 2.1A",
    "2.1A",
    "clauses 2.1 and 2.1A",
    "clauses 2.1A to 2.2",
    "clause 2.1A(b)",
    "clause 2A",
  )
  for frame in frames {
    text = "1. Fees.\n2. Caps.\n2.1 None.\n{clauses}2.2 Some.\n3. {frame.replace("CITED", cited)}"
    expect nested_and_read(text.replace("A", "a")) == nested_and_read(text).replace("A", "a")
  }
}

test "a reference finds such a clause in either case, but prefers its own" {
  (number, cited) = (each("1a", "1A"), each("1a", "1A"))
  expect nested_and_read("{number}. Pay.\n2. DESPITE CLAUSE {cited}, GO.")
    .ends_with("2 overrides {number}")
  expect nested_and_read("1a. Pay.\n1A. Stop.\n2. Despite clause {cited}, go.")
    .ends_with("2 overrides {cited}")
}

test "an amount such as 2.5m is neither a clause nor a reference" {
  expect nested_and_read("1. It is capped,\n1.1m in all, subject to 1.5x the Fees.") == "1 at 0"
  expect links_in(with_zeros("Pay subject to clause 2.1 and 2x the Fees.")) == ["3 yields to 2.1"]
}
