// Checks which clause prevails where "Nothing in…" protects another.
import ./helpers { check, priorities, said }

test "a clause yields to one whose obligations it doesn't affect" {
  words = "Nothing in this clause affects the Customer's obligations under clause 3.1."
  check(["3.2 The Supplier may suspend. {words}"], ["3.1 >> 3.2"], to_check: 1)
}

test "a carve-out from a cap prevails over the cap" {
  words = "Nothing in this Agreement limits the Supplier's liability under clause 2.3."
  check(
    ["2.1 Liability is capped. {words}"],
    ["2.3 >> 2.1", "2.3 >> 3.1", "2.1 ? 3.1"],
    to_check: 1,
  )
}

test "a clause that limits no other provision yields to them all" {
  words = "Nothing in this clause limits any other provision of this Agreement."
  check(["3.2 The Supplier may suspend. {words}"], ["3.1 >> 3.2", "2.1 >> 3.2"])
}

test "one that protects other things prevails, and is a reading to check if it cites a clause" {
  check(
    ["2.3 Nothing in this Agreement limits liability for fraud or under clause 3.1."],
    ["2.3 >> 2.1"],
    to_check: 1,
  )
  check(["2.3 Nothing in this clause limits liability for fraud."], ["2.3 >> 2.1", "2.3 ? 3.1"])
}

const denials: List<Text> = [
  "Nothing in this clause affects",
  "Nothing in this Agreement shall limit or exclude",
  "Nothing in clause 2.1 shall limit, waive or otherwise affect",
  "No provision of Schedule 1 shall be construed as limiting",
]

// Each of these protects just what someone has under the clauses CITED.
const holdings: List<Text> = [
  "the Customer's obligations under CITED",
  "either party’s rights or remedies under CITED",
  "the Supplier's or the Customer's rights, obligations and liabilities under CITED",
  "any of its payment obligations arising under CITED",
  "the rights of the Supplier or the Customer set out in CITED",
  "liability under CITED",
  "its right to suspend or terminate pursuant to CITED",
  "its duty under CITED to pay or refund the Fees",
  "its liability for fraud under CITED, and the Customer shall pay",
  "its rights under:\n(a) CITED",
]

test "what someone has under a clause reads as that clause does, and is a reading to check" {
  denial = denials[each(0..denials.size)]
  cited = each("clause 2.3", "clauses 1 and 2.2 (Lost Profit)", "paragraph 1 of Schedule 2")
  for holding in holdings {
    words = "{denial} {holding.replace("CITED", cited)}."
    for written in [words, words.upper_ascii()] {
      expect (written, priorities(written)) == (written, "{said("{denial} {cited}.")}?")
    }
  }
}

test "so it does for several clauses, for every other, and in an order" {
  expect said(
    "Nothing in clause 1 limits its rights under clause 2.1 or their duties under clause 2.2."
  ) == "2.1 and 2.2 override 1?"
  expect said("Nothing in this clause limits its rights under any other provision.")
    == "3.1 yields to every other clause?"
  expect said("Nothing in the Schedules limits the Customer's rights under the clauses.")
    == "Order: the clauses, then the Schedules?"
}

test "with anything else beside it, it reads as that does alone, and is a reading to check" {
  denial = denials[each(0..denials.size)]
  for protected in [
    "liability for fraud or under clause 2.3",
    "the Supplier's liability for fraud or its obligations under clause 2.3",
    "the Fees or the Customer's rights under clause 2.3",
    "its statutory rights or its rights under clause 2.3",
    "its liability for death, for fraud, or for breach of clause 2.3",
    "its rights under clause 2.3 or at law",
    "its rights under clause 2.3 or section 12 of the Act",
    "its rights under clause 2.3 as well as its statutory rights",
    "its rights (including those under clause 2.3)",
    "liability for fraud as defined in clause 2.3",
    "its rights under clause 2.3, its right to sue or any indemnity",
    "its liability under clause 2.3 for theft or for fraud",
    "liability for: (a) fraud; or (b) sums due under clause 2.3",
    "liability for:\n(a) fraud; or\n(b) sums due under clause 2.3",
  ] {
    expect (protected, priorities("{denial} {protected}."))
      == (protected, "{said("{denial} liability for fraud.")}?")
  }
}

test "a clause that's no part of what's protected changes nothing" {
  denial = denials[each(0..denials.size)]
  for protected in [
    "its liability under this Agreement for fraud",
    "any liability under this Agreement that the law imposes",
    "any provision that the law imposes",
    "its liability under section 12 of the Act",
    "liability for fraud; the Customer shall pay under clause 2.3",
    "liability for fraud, and the Customer shall pay under clause 2.3",
  ] {
    expect (protected, priorities("{denial} {protected}."))
      == (protected, said("{denial} liability for fraud."))
  }
}

test "however a clause says that it limits no other, it prevails over none" {
  other = each("other provision of this Agreement", "other clause", "other term of this Agreement")
  for words in [
    "Nothing in this clause limits any {other}.",
    "Nothing in this clause 3.1 shall be taken to affect any {other}, or any right at law.",
    "This clause does not limit any {other}.",
    "This clause limits no {other}.",
  ] {
    expect (words, said(words).trim_suffix("?")) == (words, "3.1 yields to every other clause")
  }
}

test "what the sentence is subject to is excepted from the clause that it protects" {
  expect said(
    "Subject to clause 2.1, nothing in this Agreement limits its rights under clause 2.3."
  ) == "3.1 yields to 2.1; 2.3 overrides every other clause (except 2.1)?"
}
