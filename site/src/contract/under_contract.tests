// Checks that what someone has "under this Agreement" names no clause.
import ./fixtures { capped, carve_out, despite_all, licence }
import ./helpers { check, contract_of, priorities, said }
import ./review { Review }

test "a payment carve-out prevails over the cap, and ranks nothing outside its clause" {
  words = each(
    carve_out,
    "3.1 NOTHING IN THIS SECTION 3 LIMITS CUSTOMER'S PAYMENT OBLIGATIONS UNDER THIS AGREEMENT.",
    "3.1 Nothing in this clause limits the Customer's obligation to pay the Fees under this Agreement.",
  )
  check([words], ["3.1 >> 3.2", "2.1 ? 3.2", "4.1 ? 3.2"], to_check: 1, text: capped)
}

test "a cap that's subject to it still overrides the other clauses" {
  cap = "3.2 {despite_all}, but subject to clause 3.1, liability is capped."
  check([carve_out, cap], ["3.1 >> 3.2", "3.2 >> 2.1"], to_check: 1, text: capped)
}

test "the cap still yields to other rights, and to those under a numbered clause" {
  for (protected, verdicts) in [
    ("the Supplier's other rights under this Agreement", ["2.1 >> 3.2", "1.1 >> 3.2"]),
    (
      "the Supplier's rights under any other provision of this Agreement",
      ["2.1 >> 3.2", "1.1 >> 3.2"],
    ),
    ("the Customer's payment obligations under clause 1.1", ["2.1 ? 3.2", "1.1 >> 3.2"]),
  ] {
    words = "3.1 Nothing in this clause 3 limits {protected}."
    check([words], [verdicts[0], verdicts[1]], to_check: 1, text: capped)
  }
}

const denials: List<Text> = [
  "Nothing in this clause affects",
  "Nothing in this clause 3 shall limit or exclude",
  "Subject to clause 1.1, nothing in clause 2 shall limit, waive or otherwise affect",
  "No provision of Schedule 1 shall be construed as limiting",
]

const contract_names: List<Text> = [
  "this Agreement", "this agreement", "the Agreement", "this Contract", "these Terms",
  "this Master Services Agreement", "the terms of this Agreement",
]

// In each, UNDER says that it's had under the contract.
const holdings: List<Text> = [
  "the Customer's payment obligations UNDER",
  "either party’s rights or remedies UNDER",
  "any liability UNDER",
  "its duty to pay the Fees UNDER",
  "its rights UNDER or its duties UNDER",
  "its rights UNDER, and the Customer shall pay",
  "its rights UNDER, which survive",
  "the following:\n(a) its rights UNDER; or\n(b) its duties UNDER",
  "its rights under clause 2.3 or its duties UNDER",
  "its duties UNDER or its rights under clause 2.3",
  "its rights UNDER (including clause 2.3)",
  "its rights UNDER (other than clause 3.2)",
  "the other party's payment obligations UNDER",
  "its duty to pay the Fees or other sums UNDER",
]

test "a link reads as it does without \"under this Agreement\", and is a reading to check" {
  denial = denials[each(0..denials.size)]
  name = contract_names[each(0..contract_names.size)]
  for holding in holdings {
    without = priorities("{denial} {holding.replace(" UNDER", "")}.").trim_suffix("?")
    for under in ["under", "pursuant to", "set out in"] {
      words = "{denial} {holding.replace("UNDER", "{under} {name}")}."
      for written in [words, words.upper_ascii()] {
        expect (written, priorities(written)) == (written, "{without}?")
      }
    }
  }
}

test "so it does where a clause is named beside the contract" {
  denial = denials[each(0..denials.size)]
  cited = each("clause 2.3 or this Agreement", "this Agreement and clause 2.3")
  for holding in ["its rights under CITED", "liability under CITED or at law"] {
    words = "{denial} {holding}."
    expect (words, said(words.replace("CITED", cited)))
      == (words, said(words.replace("CITED", "clause 2.3")))
  }
}

test "other rights, or rights under other provisions, are still those of every other clause" {
  name = contract_names[each(0..contract_names.size)]
  for protected in [
    "its other rights under NAME",
    "the other party's other payment obligations under NAME",
    "any of its remaining rights under NAME",
    "any other right or remedy under NAME",
    "any rights it may otherwise have under NAME",
    "its rights under any other provision of NAME",
    "its rights under the rest of NAME",
    "its rights set out elsewhere in NAME",
    "its rights under clause 2.3 or any other provision of NAME",
    "its duties under NAME or its other rights under NAME",
  ] {
    words = "Nothing in this clause limits {protected.replace("NAME", name)}."
    expect (words, said(words)) == (words, "3.1 yields to every other clause?")
  }
}

test "the words still name the body in an order, and raise no doubt after \"this Agreement\"" {
  expect said("Nothing in the Schedules limits the Customer's rights under this Agreement.")
    == "Order: the clauses, then the Schedules?"
  expect said("Nothing in this Agreement limits the Customer's rights under this Agreement.")
    == "3.1 overrides every other clause"
}

test "a carve-out doesn't depart from an order that puts the Schedules first" {
  reworded: List<Text> = [
    "2.3 Nothing in this clause 2 limits the Customer's payment obligations under this Agreement.",
    "3.2 The Schedules take precedence over the clauses.",
  ]
  check(reworded, ["2.3 >> 2.1", "S1 > 2.3", "S1 > 2.1", "1.1 ? 2.1"], to_check: 1)
  expect Review(contract_of(licence(reworded))).departures == []
}
