// Puts everyday wording into clause 3.1 of a small contract, and checks what that ranks.
import ./contract { Contract, contract_of, summary }
import ./review { Review }

pub fn contract_with(words: Str) -> Text {
  """
    1. Services
    1.1 The Supplier shall host the platform.
    2. Liability
    2.1 Liability is capped.
    2.2 Lost profit is excluded.
    2.3 Fraud is uncapped.
    3. Data
    3.1 {words}
    """
}

// Says which clauses prevail over 3.1, and which it prevails over.
fn ranked(words: Str) -> Text {
  read = contract_of(contract_with(words))
  own = read.outline.find("3.1") else panic("no such clause")
  var above = List<Text>(), below = List<Text>()
  for other, clause in read.outline.clauses {
    if other == own { continue }
    if read.ranking.chain(other, own) is not none { above.push(clause.label) }
    if read.ranking.chain(own, other) is not none { below.push(clause.label) }
  }

  var parts = List<Text>()
  if not above.is_empty() { parts.push("under {above.join(" ")}") }
  if not below.is_empty() { parts.push("over {below.join(" ")}") }
  parts.join(", ")
}

const over_all = "over 1 1.1 2 2.1 2.2 2.3 3"

test "a claim to override everything is seen" {
  object = each(
    "any other term or condition of this Agreement",
    "any term or provision of this Agreement to the contrary",
    "anything to the contrary in this Master Services Agreement",
    "anything to the contrary in this Amendment",
    "anything to the contrary in this DPA",
  )
  expect ranked("Notwithstanding {object}, the Supplier shall pay.") == over_all
}

test "a part of the contract, or another document, isn't everything" {
  words = "Notwithstanding anything to the contrary in this Section 3, the Supplier shall pay.\n3.2 It shall keep backups."
  expect ranked(words) == "over 3 3.2"
  expect ranked(words.replace("this Section 3", "the Order Form")) == ""
}
