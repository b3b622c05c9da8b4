import ../reading/outline { Extent }
import ./helpers { contract_of }

// Says which of two clauses prevails.
fn winner(contract: Contract, one: Str, other: Str) -> Text {
  (some(first), some(second)) =
    (contract.outline.find(one), contract.outline.find(other)) else panic("no such clause")
  match contract.ranking.compare(first, second) {
    :unranked => "neither"
    :first_prevails(_) => one
    :second_prevails(_) => other
    :conflict(_, _) => "conflict"
  }
}

const text = """
  1. Liability
  1.1 Liability is capped.
  1.2 Despite clause 1.1, fraud is uncapped.
  2. Subject to clause 1 (other than 1.2), the Supplier shall:
  (a) refund the Fees; and
  (b) pay the credits in clause 3.
  3. Credits are paid monthly. They come second to the refund.
  """

test "references rank clauses and their subclauses, apart from exceptions and mentions" {
  contract = contract_of(text)
  expect contract.links.map(link => summary(link.reading))
    == ["1.2 overrides 1.1", "2 yields to 1 (except 1.2)", "2(b) mentions 3"]
  expect winner(contract, "2(a)", "1.1") == "1.1"
  expect winner(contract, "2(b)", "3") == "neither"
  expect not contract.ranking.wordings[1].ranks(2, 3)
}

test "a correction takes the place of the page's reading until it's forgotten" {
  var draft = Draft { text }
  mention = copy Contract(draft).links[2]
  draft.correct(mention.anchor, Reading { ..mention.reading, force: :overrides })
  expect winner(Contract(draft), "1.2", "3") == "1.2"
    and Contract(draft).links[2].origin == :corrected
  draft.correct(mention.anchor, mention.reading)
  expect winner(Contract(draft), "1.2", "3") == "neither"
    and Contract(draft).links[2].origin == :confirmed
  draft.forget(mention.anchor)
  expect draft == Draft { text }
}

test "a correction outlasts edits elsewhere, but not one to its own sentence" {
  var draft = Draft { text }
  link = copy Contract(draft).links[0]
  draft.correct(link.anchor, Reading { ..link.reading, force: :yields })
  draft.text = "TITLE\n"
    + text.replace("is capped", "is capped under clause 3").replace("fraud is", "fraud\nis")
  expect winner(Contract(draft), "1.1", "1.2") == "1.1"
  draft.text = text.replace("fraud", "theft")
  expect winner(Contract(draft), "1.1", "1.2") == "1.2"
}

test "links can be added to a sentence that the page found nothing in" {
  var draft = Draft { text }
  outline = copy Contract(draft).outline
  sentence = links.sentences_of(outline, 6)[1]
  for target in ["2(a)", "1.1"] {
    anchor = links.new_anchor(outline, draft, 6, sentence)
    draft.correct(anchor, Reading { subjects: ["3"], force: :yields, targets: [target] })
  }

  contract = Contract(draft)
  expect contract.links.size == 5 and winner(contract, "3", "2(a)") == "2(a)"
  expect outline.quote(contract.links[3].reference.sentence) == "They come second to the refund."
}

test "words in one of two clauses that share a number don't speak for the other" {
  contract = contract_of("1. One.\n2. Despite clause 1, pay.\n2. Pay again.")
  expect contract.ranking.chain(1, 0) is not none and contract.ranking.chain(2, 0) is none
}

test "a sentence that's repeated shares its correction within a clause, but not with another" {
  twice = "This is subject to clause 1. So is tax. This is subject to clause 1."
  var draft = Draft { text: "1. Pay.\n2. {twice}\n3. This is subject to clause 1." }
  link = copy Contract(draft).links[1]
  draft.correct(link.anchor, Reading { ..link.reading, force: :mentions })
  expect Contract(draft).links.map(it => it.origin) == [:corrected, :corrected, :found]
}

test "a correction stays with its words when another reference is found before them" {
  var draft = Draft { text: "2. Despite the foregoing, pay under clause 3.\n3. Credits." }
  link = copy Contract(draft).links[0]
  draft.correct(link.anchor, Reading { ..link.reading, force: :yields })
  draft.text = "1. Fees.\n" + draft.text
  expect Contract(draft).links.map(it => summary(it.reading)) == ["2 overrides 1", "2 yields to 3"]
}

// "The foregoing" is a reference only if there is a clause before.
table Remark | words: Str {
  foregoing  | "despite the foregoing"
  numbered   | "under clause 3"
  general    | "despite anything else"
}

// Corrects every link to name itself, by the words from its own to the end of its sentence.
fn signed(pasted: Str) -> Draft {
  read = contract_of(pasted)
  corrections = read.links.map(link => Correction {
    anchor: link.anchor,
    reading: Reading { ..link.reading, targets: [words_from(read, link)] },
  })

  Draft { text: pasted, corrections }
}

fn words_from(contract: Contract, link: Link) -> Text {
  extent = Extent { from: link.reference.phrase.from, to: link.reference.sentence.to }
  links.one_line(contract.outline.quote(extent))
}

test "whatever else is edited, a correction is on the words that it was made for" (
  remarks: List<Remark>,
) {
  clause = "2. Pay, {remarks.map(remark => remark.words).join(", ")}.\n3. Credits."
  versions: List<Text> = [clause, "1. Fees.\n{clause}", clause.replace(", ", ",\n  ")]
  for before in versions {
    draft = signed(before)
    for after in versions {
      read = Contract(Draft { ..draft, text: after })
      corrected = read.links.filter(link => link.origin == :corrected)
      expect corrected.all(link => link.reading.targets == [words_from(read, link)])
      expect corrected.size == min(read.links.size, draft.corrections.size)
    }
  }
}

// Has each of the clauses 1 to 5 whose bit is set, and then one whose meaning depends on them.
fn version(bits: u8) -> Text {
  var pasted = ""
  for number in 1..=5 {
    if (bits >> number) & 1 == 1 { pasted += "{number}. Pay.\n" }
  }

  pasted + "6. Despite the foregoing, go. Subject to clauses 1 to 5, stop. See clause 1."
}

test "confirming a reading never changes what a later text is read as" (before: u8, after: u8) {
  var draft = Draft { text: version(before) }
  for link in contract_of(version(before)).links { draft.correct(link.anchor, link.reading) }

  read = Contract(revised(draft, version(after)))
  expect read.links.map(link => link.reading)
    == contract_of(version(after)).links.map(link => link.reading)
  expect read.links.last()?.origin == :confirmed
}
