// Checks which sentences that begin "Nothing in this Agreement" claim to override everything.
import ./fixtures { ending_in }
import ./helpers { contract_of, ranked, said }
import ./review { Review }

test "a long way to its verb doesn't hide a claim to override everything" {
  claims: List<Text> = [
    "Nothing in this Agreement shall operate or be construed so as to exclude or limit liability for death.",
    "Notwithstanding any other provision of this Agreement, nobody is liable.",
  ]
  read = contract_of(ending_in(claims.join("\n3.2 ")))
  expect Review(read).rivals
      .map(it => "{read.outline.quote(read.links[it.link].reference.sentence)}")
    == claims
}

test "a word that isn't its verb makes no such claim" {
  expect ranked("Nothing in this Agreement transfers any rights, excluding the licence.") == ""
  expect ranked(
    "Nothing in this Agreement creates a partnership, and each party shall limit its costs."
  ) == ""
}

const subjects: List<Text> = [
  "Nothing in this Agreement",
  "No provision of this Agreement",
  "Nothing in this Agreement, whether express or implied,",
  "Nothing in this Agreement or in any document that is attached to it",
  "Nothing in this Agreement (or any Order Form that the parties have signed)",
]

// In each of these, what nothing does is to limit.
const limiting: List<Text> = [
  "limits",
  "in any way excludes",
  "shall ASIDE limit",
  "shall ASIDE waive, release or restrict",
  "shall ASIDE operate or be construed so as to exclude",
  "is ASIDE intended to, or shall, limit",
  "is intended to, nor shall it ASIDE be taken to, affect",
  "purports or seeks to exclude",
  "shall ASIDE be read, interpreted or construed as excluding",
  "shall ASIDE be construed as waiving, excluding or lessening",
  "will ASIDE have the effect of excluding",
  "shall ASIDE take effect so as to reduce",
  "shall ASIDE be relied on by either party to restrict",
  "shall ASIDE be interpreted in a manner that would limit",
  "creates a partnership or limits",
  "shall ASIDE create a partnership or be deemed to limit",
  "places any limit on",
  "shall ASIDE be construed as granting a licence or as limiting",
  "shall ASIDE require the Supplier to break the law or otherwise operate to exclude",
  "shall as a matter of law or to any degree limit",
  "should ASIDE be seen as an attempt to limit",
  "shall ASIDE be understood by the Supplier and the Customer to limit",
  "shall: (a) create a partnership; or (b) limit",
]

// In each of these it's something else, and a word such as "limit" only comes later.
const others: List<Text> = [
  "transfers any rights, excluding",
  "transfers any rights excluding",
  "is binding, excluding",
  "shall ASIDE be construed as transferring any rights, excluding",
  "creates obligations, and each party shall limit",
  "creates a partnership; each party limits",
  "is exclusive and the Customer limits",
  "shall ASIDE require the Supplier to limit or reduce",
  "obliges either party to mitigate or reduce",
  "confers rights on third parties to restrict",
  "shall ASIDE be construed as granting rights to restrict",
  "grants a licence that limits or excludes",
  "shall ASIDE be binding unless the Customer limits",
  "is a waiver of the right to limit",
  "shall ASIDE be enforceable by any person who may wish to limit",
  "increases the limits of",
  "shall ASIDE be waived and consent shall not affect",
  "shall ASIDE be treated as confidential excluding",
  "creates a partnership, without prejudice to",
  "depends on laws that restrict",
]

const asides: List<Text> = [
  " ",
  " in any way whatsoever ",
  " under any circumstances or for any reason ",
  ", to the fullest extent that the law of any country allows it, ",
  " (whether the claim is in contract, in tort or otherwise) ",
  " as between the Supplier and the Customer ",
]

test "it overrides everything just if its own verb limits, however far off that is" {
  (subject, aside) = (subjects[each(0..subjects.size)], asides[each(0..asides.size)])
  for verb in limiting + others {
    words = "{subject} {verb.replace(" ASIDE ", aside)} liability."
    reading = if limiting.has(verb) { "3.1 overrides every other clause" } else { "" }
    for written in [words, words.upper_ascii()] {
      expect "{written} {said(written)}" == "{written} {reading}"
    }
  }
}

test "a reference on the way to the verb keeps its own force, and is excepted" {
  words = each(
    "Nothing in this Agreement shall, subject to clause 2.1, limit liability.",
    "Nothing in this Agreement, subject to clause 2.1, limits liability.",
    "Nothing in this Agreement shall (except as provided in clause 2.1) operate to limit liability.",
  )
  expect said(words) == "3.1 overrides every other clause (except 2.1); 3.1 yields to 2.1"
}

test "its verb may begin any item of a list that's set out below it" {
  for verb in limiting + others {
    rest = verb.replace(" ASIDE ", " ").strip_prefix("shall ") else continue
    words = "Nothing in this Agreement shall:\n(a) create a partnership; or\n(b) {rest} liability."
    reading = if limiting.has(verb) { "3.1 overrides every other clause" } else { "" }
    expect "{words} {said(words)}" == "{words} {reading}"
  }
}
