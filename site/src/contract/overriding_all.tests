// Checks which words claim to override everything, and which reach only as far as what they name.
import ./fixtures { ending_in }
import ./helpers { Pick, contract_of, over_all, picked, ranked }
import ./review { Review }

test "a claim to override everything is seen" {
  object = each(
    "any other term or condition of this Agreement",
    "any term or provision of this Agreement to the contrary",
    "anything to the contrary in this Master Services Agreement",
    "anything to the contrary in this Amendment",
    "anything to the contrary in this DPA",
  )
  expect ranked("Notwithstanding {object}, the Supplier shall pay.") == over_all
}

test "a part of the contract, or another document, isn't everything" {
  words = "Notwithstanding anything to the contrary in this Section 3, the Supplier shall pay.\n3.2 It shall keep backups."
  expect ranked(words) == "over 3 3.2"
  expect ranked(words.replace("this Section 3", "the Order Form")) == ""
}

const frames: List<Text> = [
  "Notwithstanding WORDS, it shall pay.",
  "Notwithstanding WORDS to the contrary it shall pay.",
  "WORDS notwithstanding, it shall pay.",
  "This clause prevails over WORDS.",
  "WORDS is subject to this clause.",
]

const provisions: List<Text> = [
  "anything in", "any other provision of", "any other term or condition of",
  "any term and/or provision in", "any provision or clause of", "any term or any provision of",
  "any limitation or exclusion in",
]

const whole_names: List<Text> = [
  "this Agreement", "this Amendment", "this DPA", "this Master Services Agreement",
  "this Statement of Work", "this Sale and Purchase Agreement", "this Non-Disclosure Agreement",
  "these General Terms",
]

const other_names: List<Text> = [
  "this Section", "this Article 3", "this Schedule", "this Service Level Schedule", "this Part",
  "this Chapter", "this Sentence", "this invoice", "these Fees", "the Order Form",
  "this Schedule A Terms", "this Schedule of Conditions",
]

// The ways of writing a sentence that should make no difference to how it's read.
data Style { frame: Pick, provision: Pick, name: Pick, is_shouted: Bool }

fn claim_over(names: [Text], style: Style) -> Text {
  object = "{picked(provisions, style.provision)} {picked(names, style.name)}"
  words = picked(frames, style.frame).replace("WORDS", object)
  if style.is_shouted { words.upper_ascii() } else { words }
}

test "any two claims to override everything are a conflict, and are quoted" (
  one: Style,
  other: Style,
) {
  claims: List<Text> = [claim_over(whole_names, one), claim_over(whole_names, other)]
  read = contract_of(ending_in(claims.join("\n3.2 ")))
  review = Review(read)
  expect review.problem_count() == 1
  expect review.rivals.map(it => "{read.outline.quote(read.links[it.link].reference.sentence)}")
    == claims
}

test "a claim over a part, or over something else, is never one over everything" (style: Style) {
  // In capitals, there's no telling "this invoice" from a name.
  words = claim_over(other_names, Style { ..style, is_shouted: false })
  expect not contract_of(ending_in(words)).links.any(link => link.reading.is_blanket)
}

test "a name or an \"or\" doesn't change wording that only looks like it" {
  expect ranked("Notwithstanding any other provision or clause 2.1, it shall pay.") == over_all
  expect ranked("Notwithstanding any other provision or any cap in clause 2.1, pay.") == over_all
  expect ranked("Notwithstanding any other provision or limitation of liability, pay.") == over_all
  expect ranked("NOTHING IN THIS DPA LIMITS LIABILITY FOR FRAUD.") == over_all
  expect ranked("Nothing in this Exhibit Space Agreement limits liability.") == over_all
  expect ranked("THIS WARRANTY IS SUBJECT TO SECTION 2.1.") == "under 2.1"
  expect ranked("NOTHING IN THIS SERVICE LEVEL SCHEDULE LIMITS LIABILITY.") == ""
  expect ranked("These Fees are subject to clause 2.1.") == "under 2.1"
  expect ranked("Subject to clause 2.1 of this Amendment, it shall pay.") == "under 2.1"
}

test "a claim over one clause, or over another document, isn't one over everything" {
  expect ranked("Notwithstanding anything to the contrary appearing in clause 2.1, pay.")
    == "over 2.1"
  expect ranked("Notwithstanding any provision to the contrary therein, pay.") == ""
  expect ranked("Subject to any provision agreed in writing, pay.") == ""
}

test "a claim over everything is one, though it names something else first" {
  expect ranked("Despite clause 2.1, clause 2.2, or any other provision of this Agreement, pay.")
    == over_all
  expect ranked("Despite anything to the contrary in any Order Form or this Agreement, pay.")
    == over_all
}

test "general words reach just as far as the place that they name" {
  general = each(
    "anything to the contrary",
    "anything whatsoever",
    "any language to the contrary",
    "any other provision",
  )
  (place, reach) = each(
    ("this Agreement", over_all),
    ("clause 2.1", "over 2.1"),
    ("the Order Form", ""),
    ("the Order Form or in this Agreement", over_all),
  )
  for link in [
    " in",
    " within",
    " appearing in",
    " found in",
    " that may be contained in",
    ", express or implied, in",
    " (whether express or implied) in",
  ] {
    expect (link, ranked("Notwithstanding {general}{link} {place}, pay.")) == (link, "{reach}")
  }
}

test "a list that ends in everything is a claim over everything" {
  list = each("clause 2.1", "clause 2.1, clause 2.2", "clauses 2.1 to 2.3")
  joint = each(" or REST", ", or REST", " and REST", " (or REST)")
  for rest in [
    "any other provision",
    "anything to the contrary",
    "anything else in this Agreement",
  ] {
    expect (rest, ranked("Notwithstanding {list}{joint.replace("REST", rest)}, pay."))
      == (rest, "{over_all}")
  }
}
