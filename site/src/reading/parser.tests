fn labels(text: Str) -> Text { parse(text).clauses.map(clause => clause.label).join(" ") }

// Each paragraph, as "label: words".
fn paragraphs(text: Str) -> List<Text> {
  outline = parse(text)
  outline.paragraphs.map(it => "{outline.clauses[it.clause].label}: {outline.quote(it.extent)}")
}

test "clauses nest by their numbers, under their headings" {
  outline = parse("""
    SUPPLY AGREEMENT
    (1) Acme Limited
    1. Fees
    1.1 Due Date. The Customer shall pay:
    (a) the Fees; and
    (b) expenses for:
    (i) travel; and
    (ii) meals.
    2 Term
    This Agreement lasts a year.
    """)
  expect outline.title() == "SUPPLY AGREEMENT" and outline.front.size == 2
  expect outline.clauses.map(clause => (clause.label, clause.depth, clause.heading)) == [
    ("1", 0, "Fees"),
    ("1.1", 1, "Due Date"),
    ("1.1(a)", 2, ""),
    ("1.1(b)", 2, ""),
    ("1.1(b)(i)", 3, ""),
    ("1.1(b)(ii)", 3, ""),
    ("2", 0, "Term"),
  ]
  expect outline.words_of(1) == "The Customer shall pay:"
  expect outline.caption(2) == "the Fees; and" and outline.lineage(4) == [4, 3, 1, 0]
}

test "articles and sections are clauses too" {
  text = "ARTICLE IV\nPAYMENT\nSection 4.01 Fees. Pay them.\nSection 4.02. Pay on time."
  expect labels(text) == "4 4.01 4.02" and parse(text).clauses[0].heading == "PAYMENT"
}

test "a clause is made for a number that has only subclauses" {
  expect labels("4.1 One.\n4.2 (a) Two;\n4.2(b) Three.") == "4 4.1 4.2 4.2(a) 4.2(b)"
}

test "a clause keeps its heading when its number is repeated before a stray item" {
  outline = parse("1. Fees\n1. (b) Pay.")
  expect outline.clauses.map(clause => clause.heading) == ["Fees"]
  expect outline.words_of(0) == "(b) Pay."
}

test "a subclause that's out of order is still under its own number" {
  expect labels("1. One.\n2. Two.\n1.4 Stray.") == "1 2 1 1.4"
}

test "a schedule numbers its paragraphs afresh" {
  outline = parse("1. Pay.\nSchedule 1 – Fees\n1. Ten pounds.\n(a) Monthly.\nSchedule 2\n1. None.")
  expect outline.clauses.map(clause => clause.label) == [
    "1",
    "Schedule 1",
    "Schedule 1 para 1",
    "Schedule 1 para 1(a)",
    "Schedule 2",
    "Schedule 2 para 1",
  ]
}

test "(i) is a letter after (h), unless (ii) follows it" {
  letters = "1. List:\n(a) x;\n(b) x;\n(c) x;\n(d) x;\n(e) x;\n(f) x;\n(g) x;\n(h) x;\n(i) x;\n"
  expect labels(letters + "(j) x.").ends_with("1(h) 1(i) 1(j)")
  expect labels(letters + "(ii) x.").ends_with("1(h) 1(h)(i) 1(h)(ii)")
}

test "a number that a line break left at the start of a line begins no clause" {
  expect labels("""
    1.1 The Supplier shall deliver the Goods as is set out in clause
    1.2. It shall do so, and shall send an invoice, within thirty
    (30) days, or else by the end of the financial year, meaning
    2 April 2027, and in each of the ways given in clauses 4.1 and
    4.2. The Customer shall then pay the invoice in the way set out in
    Schedule 2. The price is given by the formula that is found in
    Section 7. Nothing more is due.
    1.2 The Customer shall pay.
    """)
    == "1 1.1 1.2"
}

test "a sentence that begins with a clause's number begins no clause" {
  expect labels("1. Pay 1) rent; and\n2) tax.") == "1"
  expect labels("1. One.\nClause 2 does not apply.\nSchedule 1 lists the fees.") == "1"
}

test "nor does one in capitals, or with a heading or an item after the number" {
  sentence = each("SECTION 1 SHALL NOT APPLY.", "Clause 3 (Fees) is void.", "Section 3(a) is void.")
  expect labels("1. One.\n2. Two.\n{sentence}\n3. Three.") == "1 2 3"
}

test "an item that follows a reference and \"; and\" is a clause" {
  expect labels("1. Pay:\n1.1 sums under clause 2; and\n1.2 tax.") == "1 1.1 1.2"
}

test "a clause that lists the exhibits doesn't begin them" {
  expect labels("1. These are attached:\nExhibit A Prices\nExhibit B Levels\n2. Caps\n2.1 None.")
    == "1 2 2.1"
}

test "a schedule may carry on the contract's numbers, and a heading may begin with a verb" {
  expect labels("1. Pay.\nSchedule 1\n2. Fees.") == "1 Schedule 1 Schedule 1 para 2"
  expect labels("1. Pay.\nSection 2. DO NOT CALL") == "1 2"
}

test "a short sentence that names an exhibit is no heading" {
  expect paragraphs("1. Except as in Exhibit A. Pay.") == ["1: Except as in Exhibit A. Pay."]
}

test "a table of contents is left before the first clause" {
  text = "Contents\n1. Fees 2\n2. Term 3\nSchedule 1 Prices\n\n1. Fees\nPay them.\n2. Term\nA year."
  expect paragraphs(text) == ["1: Pay them.", "2: A year."]
}

test "a contract isn't a table of contents because its schedule begins with the same word" {
  text =
    "1. The Supplier\n(a) shall host.\n2. The Customer shall\npay.\nSchedule 1\n1. The fee is £5."
  expect labels(text) == "1 1(a) 2 Schedule 1 Schedule 1 para 1"
}

test "words that close a list belong to the clause that has it" {
  expect paragraphs("1. Supply:\n(a) goods; and\n(b) services,\nin each case on time.")
    == ["1: Supply:", "1(a): goods; and", "1(b): services,", "1: in each case on time."]
  expect paragraphs("1. Supply:\n(a) goods.\n\nThey are new.\n(b) services.")[2]
    == "1(a): They are new."
}

test "spaces and line ends from a word processor are plain ones" {
  expect paragraphs("1.\u{a0}Pay £5.\r\n2.\tStop.") == ["1: Pay £5.", "2: Stop."]
}

test "Markdown's marks don't hide a number, and a redaction is left alone" {
  expect paragraphs("## 1. Fees\n**1.1** Pay [***].") == ["1: ", "1.1: Pay [***]."]
}

test "an initial isn't the end of a heading, and a schedule's title may end in a stop" {
  expect paragraphs("1. U.S. Users agree.") == ["1: U.S. Users agree."]
  expect labels("1. One.\n\nEXHIBIT A -Form of Notice.") == "1 Exhibit A"
}

expect labels("") == "" and labels("No numbers here.\n(a) Not yet.") == ""

table Piece   | text: Str {
  one         | "1. "
  one_one     | "1.1 "
  two         | "2 "
  deep        | "3.2.1 "
  letter      | "(a) "
  next_letter | "(b) "
  numeral     | "(i) "
  schedule    | "Schedule 1 "
  heading     | "Fees"
  words       | "pay “é” under clause "
  stop        | "Now."
  line        | "\n"
  gap         | "\n\n"
}

test "every clause is inside the one whose label it extends" (pieces: List<Piece>) {
  outline = parse(pieces.map(piece => piece.text).join(""))
  spans = outline.spans()
  for index, clause in outline.clauses {
    for outer in outline.lineage(index) {
      expect spans[outer].has(index) and clause.label.starts_with(outline.clauses[outer].label)
    }

    expect spans.count(span => span.has(index)) == outline.lineage(index).size
    _ = outline.caption(index)
  }
}

test "no words are lost, repeated or changed, and paragraphs keep their order" (
  pieces: List<Piece>,
) {
  pasted = pieces.map(piece => piece.text).join("")
  outline = parse(pasted)
  expect outline.text.trim_end() == pasted.trim_end()

  extents = outline.front + outline.paragraphs.map(it => it.extent).filter(it => it.from < it.to)
  for index in 1..extents.size { expect extents[index - 1].to < extents[index].from }

  shown = extents.map(it => "{outline.quote(it)}") + outline.clauses.map(clause => clause.heading)
  for words in ["Fees", "pay “é” under clause", "Now"] {
    expect shown.sum(text => text.count(words)) == pasted.count(words)
  }
}
