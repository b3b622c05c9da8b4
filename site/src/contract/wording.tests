// Puts everyday wording into clause 3.1 of a small contract, and checks what that ranks.
import ./contract { summary }
import ./fixtures { ending_in }
import ./helpers { contract_of, is_over, over_all, ranked, readings_of, said }
import ./review { Review }

test "a claim to override everything is seen" {
  object = each(
    "any other term or condition of this Agreement",
    "any term or provision of this Agreement to the contrary",
    "anything to the contrary in this Master Services Agreement",
    "anything to the contrary in this Amendment",
    "anything to the contrary in this DPA",
  )
  expect ranked("Notwithstanding {object}, the Supplier shall pay.") == over_all
}

test "a part of the contract, or another document, isn't everything" {
  words = "Notwithstanding anything to the contrary in this Section 3, the Supplier shall pay.\n3.2 It shall keep backups."
  expect ranked(words) == "over 3 3.2"
  expect ranked(words.replace("this Section 3", "the Order Form")) == ""
}

const frames: List<Text> = [
  "Notwithstanding WORDS, it shall pay.",
  "Notwithstanding WORDS to the contrary it shall pay.",
  "WORDS notwithstanding, it shall pay.",
  "This clause prevails over WORDS.",
  "WORDS is subject to this clause.",
]

const provisions: List<Text> = [
  "anything in", "any other provision of", "any other term or condition of",
  "any term and/or provision in", "any provision or clause of", "any term or any provision of",
  "any limitation or exclusion in",
]

const whole_names: List<Text> = [
  "this Agreement", "this Amendment", "this DPA", "this Master Services Agreement",
  "this Statement of Work", "this Sale and Purchase Agreement", "this Non-Disclosure Agreement",
  "these General Terms",
]

const other_names: List<Text> = [
  "this Section", "this Article 3", "this Schedule", "this Service Level Schedule", "this Part",
  "this Chapter", "this Sentence", "this invoice", "these Fees", "the Order Form",
  "this Schedule A Terms", "this Schedule of Conditions",
]

type Pick = Int where 0 <= it < 1000

fn picked(choices: [Text], pick: Pick) -> Text { choices[pick % choices.size] }

// The ways of writing a sentence that should make no difference to how it's read.
data Style { frame: Pick, provision: Pick, name: Pick, is_shouted: Bool }

fn claim_over(names: [Text], style: Style) -> Text {
  object = "{picked(provisions, style.provision)} {picked(names, style.name)}"
  words = picked(frames, style.frame).replace("WORDS", object)
  if style.is_shouted { words.upper_ascii() } else { words }
}

test "any two claims to override everything are a conflict, and are quoted" (
  one: Style,
  other: Style,
) {
  claims: List<Text> = [claim_over(whole_names, one), claim_over(whole_names, other)]
  read = contract_of(ending_in(claims.join("\n3.2 ")))
  review = Review(read)
  expect review.problem_count() == 1
  expect review.rivals.map(it => "{read.outline.quote(read.links[it.link].reference.sentence)}")
    == claims
}

test "a claim over a part, or over something else, is never one over everything" (style: Style) {
  // In capitals, there's no telling "this invoice" from a name.
  words = claim_over(other_names, Style { ..style, is_shouted: false })
  expect not contract_of(ending_in(words)).links.any(link => link.reading.is_blanket)
}

test "a name or an \"or\" doesn't change wording that only looks like it" {
  expect ranked("Notwithstanding any other provision or clause 2.1, it shall pay.") == over_all
  expect ranked("Notwithstanding any other provision or any cap in clause 2.1, pay.") == over_all
  expect ranked("Notwithstanding any other provision or limitation of liability, pay.") == over_all
  expect ranked("NOTHING IN THIS DPA LIMITS LIABILITY FOR FRAUD.") == over_all
  expect ranked("Nothing in this Exhibit Space Agreement limits liability.") == over_all
  expect ranked("THIS WARRANTY IS SUBJECT TO SECTION 2.1.") == "under 2.1"
  expect ranked("NOTHING IN THIS SERVICE LEVEL SCHEDULE LIMITS LIABILITY.") == ""
  expect ranked("These Fees are subject to clause 2.1.") == "under 2.1"
  expect ranked("Subject to clause 2.1 of this Amendment, it shall pay.") == "under 2.1"
}

test "a range doesn't stop at its first clause" {
  expect ranked("Subject to clause 2.1 to clause 2.3, the Supplier shall pay.")
    == "under 2.1 2.2 2.3"
  expect ranked("Subject to Section 2.1 through Section 2.3, the Supplier shall pay.")
    == "under 2.1 2.2 2.3"
  expect ranked(
    "Subject to clause 2 (other than clause 2.1 to clause 2.2), the Supplier shall pay."
  ) == "under 2 2.3"
}

test "a carve-out from a cap prevails over each clause that it lists" {
  expect ranked(
    "The exclusions and limitations in Section 2.1 and Section 2.2 shall not apply to lost data."
  ) == "over 2.1 2.2"
  expect ranked("This clause is subject to clause 2.1 and clause 2.2 applies to refunds.")
    == "under 2.1"
}

test "an exception neither cuts its list short nor is lost" {
  expect ranked(
    "Subject to clause 2 (other than clause 2.3) and clause 1.1, the Supplier shall pay."
  ) == "under 1.1 2 2.1 2.2"

  words = "Subject to Section 2 (other than Section 2.3 thereof), the Supplier shall pay."
  expect ranked(words) == "under 2 2.1 2.2"
  expect contract_of(ending_in(words)).links.map(link => summary(link.reading))
    == ["3.1 yields to 2 (except 2.3)"]
}

const lead_ups: List<Text> = [
  "The duties under", "The limits in", "Fees due despite", "It agrees that", "Nothing in",
  "Subject to clause 2.3, the rights in", "Pay under clause 2.3 or",
]

// How a clause is cited, and its label.
const cited: List<(Text, Text)> = [
  ("clause 1.1", "1.1"), ("Section 1 (Services)", "1"), ("1.1", "1.1"), ("clause 1.1 above", "1.1"),
  ("clause 3.1", "3.1"), ("this clause 3", "3"), ("clauses 1.1 and 3.1", "1.1"),
]

const linking_verbs: List<Text> = ["is", "are", "shall be", "are expressly"]
const priorities: List<Text> = ["subject to", "limited by", "notwithstanding", "not subject to"]

test "a number before \"is subject to\" is the subject, or else the reading is one to check" (
  lead_up: Pick,
  number: Pick,
  verb: Pick,
  priority: Pick,
) {
  (citation, label) = cited[number % cited.size]
  words = [
    picked(lead_ups, lead_up),
    citation,
    picked(linking_verbs, verb),
    picked(priorities, priority),
  ]
  read = contract_of(ending_in("{words.join(" ")} clause 2.1."))
  link = read.links.size - 1
  reading = read.links[link].reading

  // After "clause 2.3 or", the number is in a list with a clause that isn't the subject.
  is_guess = not reading.subjects.has(label)
    or picked(lead_ups, lead_up).ends_with(" or")
    or (picked(lead_ups, lead_up) == "Nothing in"
      and picked(priorities, priority) != "notwithstanding")
    or picked(priorities, priority) == "not subject to"
  expect reading.force != :mentions and reading.targets == ["2.1"]
  expect Review(read).unsure.any(it => it.link == link) == is_guess
}

test "a priority that's denied isn't read as given" {
  expect ranked("The indemnity shall not be reduced or limited by clause 2.1.") == "over 2.1"
  expect ranked("No claim for fraud is subject to clause 2.1.") == "over 2.1"
  expect ranked("Nothing in this clause supersedes clause 2.1.") == ""
}

test "an adverb doesn't part a clause from its verb" {
  expect said("Clause 1.1 shall at all times be subject to clause 2.1.") == "1.1 yields to 2.1"
  expect said("Clause 1.1 prevails over clause 2.2 but is subject to clause 2.1.")
    == "1.1 overrides 2.2; 3.1 yields to 2.1?"
}

const given: List<Text> = [
  "is", "is also", "shall at all times be", "is, however,", "must be read", "shall have effect",
  "is in all cases", "shall, for the avoidance of doubt, be", "may be reduced or",
]

const denied: List<Text> = [
  "is not", "isn’t", "cannot be", "shall not in any way be", "is not, however,", "is in no way",
  "shall not be deemed to be", "shall not be reduced, affected or", "is neither reduced by nor",
  "is no longer",
]

test "a verb of any length keeps its subject, and one that's denied is turned around and doubted" {
  (subject, label) = each(("The indemnity", "3.1"), ("This clause", "3.1"), ("Clause 1.1", "1.1"))
  rest = "{each("subject to", "limited by", "overridden by")} clause 2.1."
  for verb in given {
    expect (verb, said("{subject} {verb} {rest}")) == (verb, "{label} yields to 2.1")
    for nothing in ["No claim for fraud", "If it is late, neither of the duties"] {
      expect (verb, said("{nothing} {verb} {rest}")) == (verb, "3.1 overrides 2.1?")
    }
  }

  for verb in denied {
    expect (verb, said("{subject} {verb} {rest}")) == (verb, "{label} overrides 2.1?")
  }

  expect said("In no event shall the indemnity be {rest}") == "3.1 overrides 2.1?"
}

test "a denial of something else leaves a priority as it is" {
  opening = each(
    "It shall not be liable",
    "It shall not be liable,",
    "It is not,",
    "It shall not, without consent,",
    "No refund is due, and the Fees are",
    "No refund is due and the Fees are",
    "Fees paid no later than May are",
    "Order No. 5 is",
    "It shall not be assigned or transferred,",
    "No refund shall be granted,",
    "This Agreement may be terminated,",
    "This Agreement shall, on notice,",
    "No party has any right and all rights are",
    "The Fees whether paid or not are",
    "All sums, whether or not invoiced, are",
  )
  expect said("{opening} {each("subject to", "except as provided in")} clause 2.1.")
    == "3.1 yields to 2.1"
}

test "a remark or a sign doesn't end a list" {
  expect ranked("Subject to clauses 2.1 (the cap) and 2.2 (lost profit), pay.") == "under 2.1 2.2"
  expect ranked("Subject to clauses 2.1 above and 2.2 below, pay.") == "under 2.1 2.2"
  expect ranked("Subject to clause 2.1 (and clause 2.2), pay.") == "under 2.1 2.2"
  expect ranked("Subject to clauses 1.1 & 2.1—2.3, pay.") == "under 1.1 2.1 2.2 2.3"
}

test "a list that may go on after other words is a reading to check" {
  expect said("Subject to clause 2.1 and, for fraud, clause 2.2, pay.")
    == "3.1 yields to 2.1?; 3.1 mentions 2.2"
  expect said("Subject to clause 2.1 as well as clause 2.2, pay.")
    == "3.1 yields to 2.1?; 3.1 mentions 2.2"
  expect said("Subject to section 5 of the Data Act 2018 and clause 2.1, pay.")
    == "3.1 mentions another document?; 3.1 mentions 2.1"
  expect said("Pay subject to clause 2.1 and, for fraud, clause 2.2 applies.")
    == "3.1 yields to 2.1; 3.1 mentions 2.2"
}

test "a clause that's excepted in roundabout words is excepted" {
  expect said("Subject to clause 2 (other than clause 2.1 and, for fraud, clause 2.2), pay.")
    == "3.1 yields to 2 (except 2.1 and 2.2)?; 3.1 mentions 2.2"
  expect ranked("Subject to clause 2 (other than in respect of clause 2.1), pay.")
    == "under 2 2.2 2.3"
}

test "an exception from a range makes no circle" {
  expect ranked("Despite clauses 2.1 to 2.3 (except as provided in clause 2.2), pay.")
    == "under 2.2, over 2.1 2.3"
}

test "what's excepted from a subject can be its object" {
  expect said("Clause 2 (other than clause 2.3) is subject to clause 2.3.") == "2 yields to 2.3"
}

test "an exception that may be about something else is a reading to check" {
  expect said("Despite any other provision, it may not stop other than under clause 2.")
    == "3.1 overrides every other clause (except 2)?; 3.1 mentions 2"
}

test "however a clause is excepted, it's spared, the rest aren't, and there's nothing to settle" {
  whole =
    each("clause 2", "clauses 2.1 to 2.3", "any other provision", "this Agreement to the contrary")
  exception = each(
    "other than in respect of clause 2.2",
    "except for the Supplier's duties in clause 2.2",
    "but not, for the avoidance of doubt, clause 2.2",
    "other than clause 1.1 and, for fraud, clause 2.2",
    "except as provided in clause 2.2",
    "clause 2.2 excepted",
  )
  read = contract_of(ending_in("Despite {whole} ({exception}), pay."))
  expect ["2.1", "2.2", "2.3"].filter(label => is_over(read, "3.1", label)) == ["2.1", "2.3"]
  expect Review(read).problem_count() == 0
}

test "an exception from one side of a statement takes nothing from the other" {
  whole = each("Clause 2", "Clauses 2.1 to 2.3", "This Agreement")
  parts: List<Text> = ["2.1", "2.2", "2.3"]
  part = parts[each(0..3)]
  (verb, is_above) = each(("be subject to", false), ("prevail over", true))
  read = contract_of(ending_in("{whole} (other than clause {part}) shall {verb} clause {part}."))
  for other in parts.filter(label => label != part) {
    expect (is_over(read, other, part), is_over(read, part, other)) == (is_above, not is_above)
  }
}

test "a claim over one clause, or over another document, isn't one over everything" {
  expect ranked("Notwithstanding anything to the contrary appearing in clause 2.1, pay.")
    == "over 2.1"
  expect ranked("Notwithstanding any provision to the contrary therein, pay.") == ""
  expect ranked("Subject to any provision agreed in writing, pay.") == ""
}

test "a claim over everything is one, though it names something else first" {
  expect ranked("Despite clause 2.1, clause 2.2, or any other provision of this Agreement, pay.")
    == over_all
  expect ranked("Despite anything to the contrary in any Order Form or this Agreement, pay.")
    == over_all
}

test "general words reach just as far as the place that they name" {
  general = each(
    "anything to the contrary",
    "anything whatsoever",
    "any language to the contrary",
    "any other provision",
  )
  (place, reach) = each(
    ("this Agreement", over_all),
    ("clause 2.1", "over 2.1"),
    ("the Order Form", ""),
    ("the Order Form or in this Agreement", over_all),
  )
  for link in [
    " in",
    " within",
    " appearing in",
    " found in",
    " that may be contained in",
    ", express or implied, in",
    " (whether express or implied) in",
  ] {
    expect (link, ranked("Notwithstanding {general}{link} {place}, pay.")) == (link, "{reach}")
  }
}

test "a list that ends in everything is a claim over everything" {
  list = each("clause 2.1", "clause 2.1, clause 2.2", "clauses 2.1 to 2.3")
  joint = each(" or REST", ", or REST", " and REST", " (or REST)")
  for rest in [
    "any other provision",
    "anything to the contrary",
    "anything else in this Agreement",
  ] {
    expect (rest, ranked("Notwithstanding {list}{joint.replace("REST", rest)}, pay."))
      == (rest, "{over_all}")
  }
}

test "words of priority still rank when they're interrupted, or set by a printer" {
  expect ranked("Subject in all respects to clause 2.1, pay.") == "under 2.1"
  expect ranked("Subject to, and in accordance with, clause 2.1, pay.") == "under 2.1"
  expect ranked("This clause shall prevail in the event of any conflict with any other provision.")
    == over_all
  expect ranked("In the event of any con\u{fb02}ict, this clause prevails.") == over_all
  expect ranked("Except as speci\u{fb01}ed in clause 2.1, pay.") == "under 2.1"
}

test "an aside changes nothing, wherever it comes in the words of priority" {
  aside = each(
    ", however,",
    ", in the case of refunds,",
    " in all respects",
    " also",
    " (where relevant)",
  )
  for (words, reach) in [
    ("SubjectASIDE to clause 2.1, pay.", "under 2.1"),
    ("Subject toASIDE clause 2.1, pay.", "under 2.1"),
    ("This clause is subjectASIDE to clause 2.1.", "under 2.1"),
    ("This clause is not subjectASIDE to clause 2.1.", "over 2.1"),
    ("This clause prevailsASIDE over clause 2.1.", "over 2.1"),
    ("Clause 2.1 prevailsASIDE if it conflicts with this clause.", "under 2.1"),
    ("It shall keep the data subjectASIDE to clause 2.1.", "under 2.1"),
  ] {
    sentence = words.replace("ASIDE", aside)
    expect (sentence, ranked(sentence)) == (sentence, "{reach}")
  }
}

test "a statute's section never ranks this contract's clause of the same number" {
  expect ranked("Subject to section 2 of the 1996 Act, pay.") == ""
  expect ranked("Subject to paragraph 2 of Schedule 1 of the Act, pay.") == ""
}

test "any kind of part of another document is a mention of that, and nothing more" {
  part = each(
    "section 2",
    "sections 2.1 to 2.3",
    "Schedule 1",
    "paragraph 2 of Schedule 1",
    "paragraph (a) of section 2",
    "section 2 (as amended)",
  )
  for document in [
    "of the Act", "of the 1996 Act", "of the Contract Act 1872", "to the Data Protection Act 2018",
    "UK GDPR", "of the applicable Order Form", "of such Order Form", "of that agreement",
  ] {
    // It's to be checked if "of" follows a number that this contract has too.
    is_guess = part.starts_with("section") and document.starts_with("of")
    read = contract_of(ending_in("Subject to {part} {document}, pay."))
    expect (document, readings_of(read))
      == (document, "3.1 mentions another document{if is_guess { "?" } else { "" }}")
  }
}

test "the words that follow a reference aren't taken into it" {
  (reference, reach) = each(
    ("clause 2.1 above,", "over 2.1"),
    ("clauses 2.1 and 2.2 (the caps),", "over 2.1 2.2"),
    ("anything to the contrary", over_all),
    ("any other provision, express or implied,", over_all),
  )
  for rest in ["2.3 units are free", "2 copies are due", "within thirty days it shall pay"] {
    expect (rest, ranked("Despite {reference} {rest}.")) == (rest, "{reach}")
  }

  for rest in ["in the event of loss", "on termination"] {
    expect ranked("Despite any other provision, express or implied, {rest} it shall pay.")
      == over_all
  }

  expect ranked("IT IS FREE DESPITE SECTION 2.1 TO ACT.") == "over 2.1"
}
