// Checks which sentences that begin "Nothing in this Agreement" claim to override everything.
import ./contract { contract_of }
import ./review { Review }
import ./wording { contract_with, ranked }

test "a long way to its verb doesn't hide a claim to override everything" {
  claims: List<Text> = [
    "Nothing in this Agreement shall operate or be construed so as to exclude or limit liability for death.",
    "Notwithstanding any other provision of this Agreement, nobody is liable.",
  ]
  read = contract_of(contract_with(claims.join("\n3.2 ")))
  expect Review(read).rivals
      .map(it => "{read.outline.quote(read.links[it.link].reference.sentence)}")
    == claims
}

test "a word that isn't its verb makes no such claim" {
  expect ranked("Nothing in this Agreement transfers any rights, excluding the licence.") == ""
  expect ranked(
    "Nothing in this Agreement creates a partnership, and each party shall limit its costs."
  ) == ""
}
