// Checks that a sentence reads the same wherever a PDF breaks its lines.
import ./fixtures { despite_all, licence }
import ./helpers { check, contract_of, readings_of, rival_words, wrapped }

test "a line that begins with a reference doesn't begin a clause, even in capitals" {
  check(
    [
      "2.1 LIABILITY IS CAPPED AT THE FEES PAID, EXCEPT AS PROVIDED IN\nSECTION 2.2.",
      "2.2 Subject to Section 2.1, lost profit is excluded.",
    ],
    ["2.1 xx 2.2"],
    to_settle: 1,
  )
  check(
    ["2.1 LIABILITY IS CAPPED AT THE FEES PAID, SUBJECT TO\nSECTION 3.1 AND TO APPLICABLE LAW."],
    ["3.1 >> 2.1"],
  )
}

test "a sentence's first line isn't its clause's heading" {
  check(
    [
      "2.1 Except as otherwise provided herein, the Supplier and the\nCustomer have capped liability.",
    ],
    ["3.1 >> 2.1"],
  )

  claims: List<Text> = [
    "Regardless of any other provision of the\nAgreement, liability is capped.",
    "{despite_all}, it shall pay.",
  ]
  reworded: List<Text> = ["2.1 {claims[0]}", "3.1 {claims[1]}"]
  check(reworded, ["2.1 xx 3.1"], to_settle: 1)
  expect rival_words(reworded) == claims
}

fn labels_of(reworded: [Text]) -> List<Text> {
  contract_of(licence(reworded)).outline.clauses.map(it => it.label)
}

test "nor is it a schedule's title" {
  words = "Schedule 1 (Services) describes the software and the uses that are\nlicensed."
  expect labels_of(["1.1 The Supplier grants a licence.\n{words}"]) == labels_of([])
}

const sentences: List<Text> = [
  "Liability is capped at the Fees paid, except as provided in Section 2.2.",
  "Liability is capped, subject to Section 3.1 and to Applicable Law.",
  "Except as otherwise provided herein, the Supplier and the Customer have capped liability.",
  "Regardless of any other provision of the Agreement, Acme Limited has no liability.",
  "Irrespective of Section 2.3 (Fraud) and Schedule 1 (Services) the Supplier is liable.",
  "Save as set out in Schedule 2 the Supplier excludes Indirect Loss.",
  "Unless Section 1.1 provides otherwise, the Supplier pays Service Credits.",
  "Despite any other provision (other than Section 2.2) Acme Limited pays.",
  "Nothing in Section 1.1 limits Section 3.2.",
  "No provision of this Agreement excludes Supplier Liability.",
  "Neither Section 1.1 nor Section 2.2 shall apply to Customer Data.",
  "If Section 2.2 conflicts with Section 3, Section 3 prevails.",
  "In the event of any conflict, Section 2.2 prevails.",
  "Section 2.2 (Lost Profit) takes precedence over Section 1.1.",
  "Sections 2.2 and 2.3 override Article 3.",
  "The cap in Section 2.2 overrides Schedule 1 (Services) and Schedule 2 (Data).",
  "Schedule 2 (Data) prevails over Section 2.2 for Customer Data.",
  "The clauses take precedence over the Schedules.",
  "Schedule 1 (Services) describes the Software and the uses that are licensed.",
  "The Supplier shall obey Section 2.2.",
  "The Customer shall pay, subject to Sections 2.2 and 2.3 and Schedule 2.",
  "This clause overrides Schedule 2.",
  "The following order of precedence applies: Schedule 2, the clauses and Schedule 1.",
]

// The sentence begins its clause, or follows a heading or another sentence.
const lead_ups: List<Text> = ["", "General Cap. ", "It is agreed. ", "It is agreed.\n"]

fn read_in(text: Str) -> Text {
  read = contract_of(text)
  "{read.outline.clauses.map(it => it.label).join(", ")}: {readings_of(read)}"
}

// In capitals, a line that has no more of its sentence than this can't be told from a heading.
const heading_words = 3

test "a sentence reads as it does on one line, wherever it's broken, and at any width" {
  (sentence, lead_up) = (sentences[each(0..sentences.size)], lead_ups[each(0..lead_ups.size)])
  for words in [sentence, sentence.upper_ascii()] {
    whole = read_in(licence(["2.1 {lead_up}{words}"]))
    for at in 0..words.size {
      if words[at] != ' ' or (words != sentence and words[..at].count(" ") < heading_words) {
        continue
      }

      start = "2.1 {lead_up}{words[..at]}"
      width = max(start.size - (start.find_last('\n') else -1), 30)
      for rest in ["{words[at + 1..]}", wrapped(words[at + 1..], width)] {
        expect (start, read_in(licence(["{start}\n{rest}"]))) == (start, whole)
      }
    }
  }
}

test "a break after a comma ends no sentence, though another line is too long to be wrapped" {
  words = "{despite_all},\nother than clause 2.2,\nit shall pay."
  check(["1.1 It is{" very".repeat(40)} long.", "3.1 {words}"], ["3.1 >> 2.1", "3.1 ? 2.2"])
}

// In each, TITLE is the heading of the first clause that has one.
const headed: List<Text> = [
  "1. TITLE\nClause 2 prevails over clause 3.\n2. Pay.\n3. Go.",
  "1. TITLE\n1.2 Clause 2 prevails over clause 3.\n2. Pay.\n3. Go.",
  "Section 1 TITLE\nSection 1.1 Clause 2 prevails over clause 3.\nSection 2 Pay.\nSection 3 Go.",
  "ARTICLE I\nTITLE\nSection 1.1 Clause 2 prevails over clause 3.\nARTICLE II\nARTICLE III",
  "2. Pay.\n3. Go.\nSchedule 1 TITLE\nClause 2 prevails over clause 3.",
  "2. Pay.\n3. Go.\nSchedule 1 TITLE\n1. Clause 2 prevails over clause 3.\nSchedule 2\n1. Stop.",
]

test "a heading or a title is still one, whatever follows it" {
  heading = each(
    "Fees",
    "Step In",
    "Other Provisions",
    "Fee Schedule",
    "Order of precedence",
    "Conflicts with the Order Form",
    "Termination Without Cause",
    "Limitations and Exclusions of the Liability",
  )
  for title in [heading, heading.upper_ascii()] {
    for layout in headed {
      text = layout.replace("TITLE", title)
      read = contract_of(text)
      expect (text, readings_of(read)) == (text, "2 overrides 3")
      expect read.outline.clauses.any(it => it.heading == title)
    }
  }
}

test "a schedule is still found if its title is wrapped, or follows a signature" {
  title = each(
    "Schedule 1 Services and\nService Levels",
    "SCHEDULE 1\nto\nthe Master Agreement",
    "Schedule 1\nto the Master Services Agreement between Acme and Best",
    "Schedule 1 (Services) to the Agreement",
    "Signed by its director\nSCHEDULE 1.\nSERVICES",
    "SIGNED FOR AND ON BEHALF OF THE CUSTOMER BY ITS DIRECTOR\nSCHEDULE 1 SERVICES",
  )
  rest = each("1. Hosting is daily.", "The Supplier shall host it.")
  expect contract_of("1. Pay.\n{title}\n{rest}").outline.has("Schedule 1")
}

test "each of a list's exceptions counts, though it's in capitals and broken across lines" {
  list = "CLAUSES 2.1 TO 2.3 (OTHER THAN\nCLAUSE 2.2) AND SCHEDULE 1 (EXCLUDING\nPARAGRAPH 1)"
  check(
    ["3.1 SUBJECT TO {list}, IT SHALL PAY."],
    ["2.1 >> 3.1", "2.3 >> 3.1", "S1 >> 3.1", "2.2 ? 3.1", "S1.1 ? 3.1"],
  )
}
