import ./parser

// Reads the words as clause 2.2 of a small contract, and describes each reference in them.
fn readings(words: Str) -> List<Text> {
  outline =
    parser.parse("1. One.\n2. Two\n2.1 First.\n2.2 {words}\n3. Three\n3.1 A.\n3.2 B.\n4. Four.")
  read(outline).map(reference => {
    reading = reference.reading
    targets = reading.targets + if reading.is_blanket { ["all"] } else { [] }
    var parts = [reading.subjects.join("+"), "{reading.force.name}", targets.join("+")].list()
    if not reading.exceptions.is_empty() { parts.push("except {reading.exceptions.join("+")}") }
    if reference.doubt is some(doubt) { parts.push("({doubt.name})") }
    parts.join(" ").trim().text()
  })
}

test "references are sorted into those that yield, override and mention" {
  expect readings("Subject to clauses 1 and 4, pay as in clause 3, despite clause 2.1.")
    == ["2.2 yields 1+4", "2.2 mentions 3", "2.2 overrides 2.1"]
  expect readings("Except as expressly set out in clause 3, pay.") == ["2.2 yields 3"]
  expect readings("Pay, subject always to the cap in clause 3.1.") == ["2.2 yields 3.1"]
  expect readings("NOTWITHSTANDING SECTION 3 (OTHER THAN 3.2), PAY.")
    == ["2.2 overrides 3 except 3.2"]
  expect readings("Clause 3 notwithstanding, pay.") == ["2.2 overrides 3"]
  expect readings("Pay in accordance with clause 3.") == ["2.2 mentions 3"]
}

test "general wording is read in each of its usual forms" {
  words = each(
    "Notwithstanding any other provision of this Agreement, pay.",
    "Notwithstanding anything to the contrary contained herein, pay.",
    "Notwithstanding anything else, pay.",
    "Despite anything in the Agreement, pay.",
    "Anything herein to the contrary notwithstanding, pay.",
    "This clause overrides all other clauses.",
    "This clause 2.2 shall prevail over every other provision of these Terms.",
    "This clause overrides everything.",
    "Nothing in this Agreement shall limit or exclude liability for fraud.",
    "All other provisions of this Agreement are subject to this clause.",
  )
  expect readings(words) == ["2.2 overrides all"]
}

test "a sentence can rank two other clauses" {
  expect readings("Clause 1 takes precedence over clause 3.") == ["1 overrides 3"]
  expect readings("Clause 3 (other than 3.2) is subject to clause 4.") == ["3 yields 4 except 3.2"]
  expect readings("Clause 4 is subject to this clause.") == ["2.2 overrides 4"]
  expect readings("This clause 2 applies despite clause 4.") == ["2 overrides 4"]
  expect readings("Nothing in clause 3 limits clause 4.") == ["4 overrides 3"]
  expect readings("The cap in clause 3.1 does not apply to clause 4.") == ["4 overrides 3.1"]
  expect readings("Clause 3.1 does not apply to fraud.") == ["2.2 overrides 3.1"]
  expect readings("Nothing in this clause limits liability for fraud.") == ["2.2 overrides 2"]
}

test "words of priority that are about something else rank nothing" {
  expect readings("Pay, subject to approval under clause 3.") == ["2.2 mentions 3 (loose_cue)"]
  expect readings("Subject to approval, pay under clause 3.") == ["2.2 mentions 3"]
  expect readings("This survives notwithstanding termination of this Agreement.") == []
  expect readings("Nothing in this Agreement creates a partnership.") == []
  expect readings("This Agreement supersedes all other terms.") == []
  expect readings("Pay, subject to section 3 of the Companies Act.")
    == ["2.2 mentions  (named_document)"]
}

test "a reading that's a guess says so" {
  expect readings("Without prejudice to clause 3, pay.") == ["2.2 mentions 3 (saving)"]
  expect readings("The indemnity is not subject to clause 3.") == ["2.2 overrides 3 (negated)"]
  expect readings("Clause 1 does not override clause 3.") == ["1 mentions 3 (negated)"]
  expect readings("Clause 1 does not limit clause 3.") == ["1 mentions 3 (saving)"]
  expect readings("The Order Form prevails over clause 3.") == ["2.2 overrides 3 (unnamed)"]
  expect readings("Notwithstanding the foregoing, pay.") == ["2.2 overrides 2.1 (foregoing)"]
  expect readings("You must pay. Notwithstanding the foregoing, don't.") == []
  expect readings("Duties under clause 1 are subject to this clause.")
    == ["2.2 mentions 1 (nearby_clause)"]
  expect readings("Despite clause 3 (except as set out in clause 3.2) and clause 1, pay.")
    == ["2.2 overrides 3 except 3.2 (cut_short)", "2.2 yields 3.2", "2.2 mentions 1"]
  expect readings("Despite clause 3 (except as set out in clause 3.2), pay.")
    == ["2.2 overrides 3 except 3.2", "2.2 yields 3.2"]
  expect readings("Tier 1 is subject to clause 3.") == ["2.2 yields 3"]
  expect readings("Duties under this clause are subject to clause 3.") == ["2.2 yields 3"]
}

test "a verb takes just the clauses that are its subject" {
  expect readings("Clause 1, clause 3 shall not apply.") == ["2.2 overrides 1+3"]
  expect readings("Subject to clause 1, clause 3 and clause 4 shall not apply.")
    == ["2.2 yields 1", "2.2 overrides 3+4"]
  expect readings("Subject to clause 1, clause 2.1, clause 3, and clause 4 shall not apply.")
    == ["2.2 yields 1", "2.2 overrides 2.1+3+4"]
  expect readings("Under clause 1, clause 3 and clause 4 shall not apply to fraud, theft or fire.")
    == ["2.2 mentions 1", "2.2 overrides 3+4"]
  expect readings("Obey the law and clause 1, and clause 3 shall not apply.")
    == ["2.2 mentions 1", "2.2 overrides 3"]
  expect readings("If clause 1, clause 3 or clause 4 does not apply, pay.")
    == ["2.2 mentions 1+3+4"]
  expect readings("Pay under clause 1, and clause 3 and clause 4 shall not apply.")
    == ["2.2 mentions 1", "2.2 overrides 3+4"]
  expect readings("It shall obey clause 1, clause 4, and clause 3 shall not apply.")
    == ["2.2 mentions 1+4", "2.2 overrides 3"]
  expect readings("In any conflict, clause 1, clause 3, and clause 4 shall prevail.")
    == ["1+3+4 overrides all (tiebreak)"]
  expect readings("Subject to clause 1, clause 3 survives.") == ["2.2 yields 1", "2.2 mentions 3"]
  expect readings("Subject to clause 1, clause 3: pay.") == ["2.2 yields 1+3"]
  expect readings("If it conflicts with clause 1, clause 3 and clause 4 shall prevail.")
    == ["3+4 overrides 1 (tiebreak)"]
}

test "a list that ends in another document is that document's, unless its words differ" {
  expect readings("Subject to sections 1 and 3 of the Act, pay.")
    == ["2.2 mentions  (named_document)"]
  expect readings("Subject to section 1 and section 3 of the Act, pay.")
    == ["2.2 mentions  (all_outside)"]
  expect readings("See section 1 and section 3 of the Act.") == ["2.2 mentions"]
  expect readings("Subject to clause 1 and section 3 of the Act, pay.")
    == ["2.2 yields 1 (named_document)"]
  expect readings("Subject to Section 3.1 and Section 365 of the Code, pay.") == ["2.2 yields 3.1"]
  expect readings("Subject to clause 1, clause 3 of the Order applies.")
    == ["2.2 yields 1", "2.2 mentions"]
}

test "the phrase and its sentence are the contract's own words" {
  outline =
    parser.parse("1. You must pay “now”. Subject to\nclause 2 (Term), stop. Go on.\n2. Term")
  [reference] = read(outline) else panic("there's one reference")
  expect outline.quote(reference.phrase) == "Subject to\nclause 2 (Term)"
  expect outline.quote(reference.sentence) == "Subject to\nclause 2 (Term), stop."
  expect reference.cue == "subject to"
}

test "the rest of a sentence can make an exception" {
  expect readings("Notwithstanding any other provision, but subject to clause 4, pay.")
    == ["2.2 overrides all except 4", "2.2 yields 4"]
  expect readings("Subject to clause 3.1, and despite clause 3, pay.")
    == ["2.2 yields 3.1", "2.2 overrides 3 except 3.1"]
  expect readings("Except for clause 4, this clause overrides every other provision.")
    == ["2.2 mentions 4", "2.2 overrides all except 4"]
  expect readings("Subject to clause 3, and despite clause 3, pay.")
    == ["2.2 yields 3", "2.2 overrides 3"]
  expect readings("Despite any other provision, pay under clause 4.")
    == ["2.2 overrides all", "2.2 mentions 4"]
}

test "a sentence that settles a conflict ranks its two sides" {
  expect readings("If clause 1 conflicts with clause 3, clause 3 shall prevail.")
    == ["3 overrides 1 (tiebreak)"]
  expect readings(
    "In any conflict between this clause and any other term of this Agreement, this clause prevails."
  ) == ["2.2 overrides all (tiebreak)"]
  expect readings("If it conflicts with any other provision, this clause prevails.")
    == ["2.2 overrides all (tiebreak)"]
  expect readings("In the event of any conflict, this clause shall prevail.")
    == ["2.2 overrides all (tiebreak)"]
  expect readings("In the event of any conflict, this Agreement shall prevail.") == []
  expect readings("In the event of a conflict with clause 4, clause 4 controls.")
    == ["2.2 yields 4 (tiebreak)"]
  expect readings("Subject to clause 4, in a conflict between clauses 1 and 3, clause 1 governs.")
    == ["2.2 yields 4", "1 overrides 3 (tiebreak)"]
  expect readings("In a conflict between clause 1 and the Order Form, clause 1 prevails.")
    == ["2.2 mentions 1", "2.2 mentions 1"]
}

table Snippet | text: Str {
  subject_to  | "subject to"
  despite     | "notwithstanding"
  nothing     | "nothing in"
  limits      | "limits"
  prevails    | "prevails"
  over        | "over"
  conflict    | "conflict with"
  not_apply   | "does not apply"
  clause      | "clause"
  this        | "this"
  agreement   | "Agreement"
  three       | "3"
  deep        | "3.1(a)"
  item        | "(b)"
  schedule    | "Schedule"
  of          | "of"
  to          | "to"
  also        | "and"
  other_than  | "(other than"
  anything    | "any other provision"
  foregoing   | "the foregoing"
  comma       | ","
  stop        | ". The"
}

test "references never overlap, and each lies in its sentence" (snippets: List<Snippet>) {
  outline = parser.parse("2. Two.\n3. Three\n3.1 So " + snippets.map(it => it.text).join(" "))
  var reached = 0
  for reference in read(outline) {
    (phrase, sentence) = (reference.phrase, reference.sentence)
    expect max(reached, sentence.from) <= phrase.from < phrase.to <= sentence.to
    reached = phrase.to
  }
}
