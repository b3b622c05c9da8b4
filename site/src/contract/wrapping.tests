// Checks that a sentence reads the same wherever a PDF breaks its lines.
import ./contract { contract_of }
import ./licence { check, despite_all, licence, rival_words }

test "a line that begins with a reference doesn't begin a clause, even in capitals" {
  check(
    [
      "2.1 LIABILITY IS CAPPED AT THE FEES PAID, EXCEPT AS PROVIDED IN\nSECTION 2.2.",
      "2.2 Subject to Section 2.1, lost profit is excluded.",
    ],
    ["2.1 xx 2.2"],
    to_settle: 1,
  )
  check(
    ["2.1 LIABILITY IS CAPPED AT THE FEES PAID, SUBJECT TO\nSECTION 3.1 AND TO APPLICABLE LAW."],
    ["3.1 >> 2.1"],
  )
}

test "a sentence's first line isn't its clause's heading" {
  check(
    [
      "2.1 Except as otherwise provided herein, the Supplier and the\nCustomer have capped liability.",
    ],
    ["3.1 >> 2.1"],
  )

  claims: List<Text> = [
    "Regardless of any other provision of the\nAgreement, liability is capped.",
    "{despite_all}, it shall pay.",
  ]
  reworded: List<Text> = ["2.1 {claims[0]}", "3.1 {claims[1]}"]
  check(reworded, ["2.1 xx 3.1"], to_settle: 1)
  expect rival_words(reworded) == claims
}

fn labels_of(reworded: [Text]) -> List<Text> {
  contract_of(licence(reworded)).outline.clauses.map(it => it.label)
}

test "nor is it a schedule's title" {
  words = "Schedule 1 (Services) describes the software and the uses that are\nlicensed."
  expect labels_of(["1.1 The Supplier grants a licence.\n{words}"]) == labels_of([])
}
