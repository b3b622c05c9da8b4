import random
import ../reading/references { Reading }
import ./contract { Contract }
import ./corrections { Correction }

const fragments: List<Text> = [
  "subject to", "notwithstanding", "nothing in", "if", "under", "limits", "shall not apply to",
  "is subject to", "applies", "shall prevail", "supersedes", "conflicts with", "the Supplier",
  "any other term", "or condition of", "any provision", "or", "and", ",", ", and", "to", "through",
  "this Agreement", "this Data Addendum", "this Section", "the Order Form", "to the contrary",
  "clause 1.1", "clause 2", "clause 2.1", "clauses 2.1 to 2.2", "2.2", "paragraph (a)", "Section 2",
  "and clause 2.2", "to clause 2.2", ", clause 1.1", "and 1.1", "Schedule 1", "to Schedule 2",
  "(other than clause 2.2)", "(other than Section 2.2 thereof)", "(other than", ")", "other than",
  "(Other than paragraph (a))", "(except for fraud)", "(inclusive)", "of the Act", "of Schedule 1",
]

// Strings fragments together into a hundred sentences, which are the same for the same seed.
fn jumble(seed: Int) -> Text {
  var rng = random.new(seed)
  var text = "1. A.\n1.1 B.\n2. C.\n2.1 D:\n(a) e.\n2.2 F.\n3. G.\n"
  for number in 1..=100 {
    text += "3.{number}"
    for _ in 0..3 + rng.below(7) { text += " " + fragments[rng.below(fragments.size)] }
    text += ".\n"
  }

  text + "Schedule 1\n1. H.\nSchedule 2"
}

// If this fails, the reader has learned wording that it doesn't pass over for the first edition.
test "the first edition's reader finds just the words that it found when it was released" {
  var count = 0, checksum = 0
  for seed in 0..40 {
    for it in reader.read(parser.parse(jumble(seed)), is_first_edition: true) {
      count += 1
      checksum = (checksum * 31 + it.phrase.from * 7 + it.phrase.to) % 1000000007
    }
  }

  expect (count, checksum) == (6869, 449062067)
}

// Corrects each of the first edition's references as it would have, to name its position.
fn saved_by_first_edition(outline: Outline, earlier: [Reference]) -> Draft {
  var draft = Draft { text: outline.text }
  for index, it in earlier {
    place = earlier[..index].count(other => other.sentence == it.sentence)
    draft.corrections.push(Correction {
      anchor: links.anchor_at(outline, it.clause, it.sentence, place),
      reading: Reading { subjects: ["{index}"], force: :mentions },
    })
  }

  draft
}

test "a first edition's correction keeps to its words, unless they're in a longer reference" {
  outline = parser.parse(jumble(each(0..5)))
  earlier = reader.read(outline, is_first_edition: true)
  draft = upgraded(saved_by_first_edition(outline, earlier))
  expect upgraded(draft) == draft

  read = Contract(draft)
  for index, it in earlier {
    match read.links.filter(
      link => link.reading.subjects == ["{index}"] and link.origin != :found
    ) {
      [] => {
        expect read.stranded.any(kept => kept.reading.subjects == ["{index}"])
        expect read.links.any(link => {
          link.reference.phrase != it.phrase and link.reference.phrase.covers(it.phrase)
        })
      }
      [link] if link.origin == :added => {
        expect link.reference.sentence == it.sentence
        expect not read.links.any(other => other.reference.phrase == it.phrase)
      }
      kept => expect kept.size == 1 and it.phrase.covers(kept[0].reference.phrase)
    }
  }
}
