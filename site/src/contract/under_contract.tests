// Checks that what someone has "under this Agreement" names no clause.
import ./licence { capped, check, despite_all }

pub const carve_out = "3.1 Nothing in this clause 3 shall limit the Customer's payment obligations under this agreement."

test "a payment carve-out prevails over the cap, and ranks nothing outside its clause" {
  words = each(
    carve_out,
    "3.1 NOTHING IN THIS SECTION 3 LIMITS CUSTOMER'S PAYMENT OBLIGATIONS UNDER THIS AGREEMENT.",
    "3.1 Nothing in this clause limits the Customer's obligation to pay the Fees under this Agreement.",
  )
  check([words], ["3.1 >> 3.2", "2.1 ? 3.2", "4.1 ? 3.2"], to_check: 1, text: capped)
}

test "a cap that's subject to it still overrides the other clauses" {
  cap = "3.2 {despite_all}, but subject to clause 3.1, liability is capped."
  check([carve_out, cap], ["3.1 >> 3.2", "3.2 >> 2.1"], to_check: 1, text: capped)
}

test "the cap still yields to other rights, and to those under a numbered clause" {
  for (protected, verdicts) in [
    ("the Supplier's other rights under this Agreement", ["2.1 >> 3.2", "1.1 >> 3.2"]),
    (
      "the Supplier's rights under any other provision of this Agreement",
      ["2.1 >> 3.2", "1.1 >> 3.2"],
    ),
    ("the Customer's payment obligations under clause 1.1", ["2.1 ? 3.2", "1.1 >> 3.2"]),
  ] {
    words = "3.1 Nothing in this clause 3 limits {protected}."
    check([words], [verdicts[0], verdicts[1]], to_check: 1, text: capped)
  }
}
