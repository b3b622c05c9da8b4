// Lays a known contract out in the ways that a word processor or a PDF might, and checks that it
// has the same clauses and links in each.
import ./contract { summary }
import ./fixtures { ending_in }
import ./helpers { contract_of, ranked, said, wrapped }

// A subclause's words, and what they say if OWN is its number.
table Body  | words: Str                               | said: Str {
  plain     | "The Supplier shall host the platform with all due care and skill at all times." | ""
  yielding  | "The Customer shall pay each of the invoices that it is sent, subject to clause 1." | "OWN yields to 1"
  general   | "Notwithstanding any other provision of this Agreement, neither party is liable." | "OWN overrides every other clause"
  listed    | "sums that fall due under clause 1; and" | "OWN mentions 1"
  shouted   | "It is liable for fraud.\nSECTION 1 SHALL NOT APPLY TO FRAUD." | "OWN overrides 1"
  captioned | "It is liable for theft.\nClause 2 (Duties) is subject to clause 1." | "2 yields to 1"
  attached  | "These are attached:\nExhibit A Prices"  | "OWN mentions Exhibit A"
  lettered  | "Except as in Exhibit A. Despite anything else, it shall pay." | "OWN yields to Exhibit A; OWN overrides every other clause"
}

type Bodies = List<Body> where it.size <= 5
type Width = Int where 55 <= it <= 130

data Layout {
  width: Width?,
  has_gaps: Bool,
  has_contents: Bool,
  has_recitals: Bool,
  // Otherwise the schedule opens with the same heading as the contract.
  has_own_heading: Bool,
}

fn Layout.text(self, bodies: [Body]) -> Text {
  var contents = "Contents\n", clauses = ""
  for index, body in bodies {
    contents += "{index + 1}. Duties {index + 2}\n"
    clauses += "{index + 1}. Duties\n{index + 1}.1 {body.words}\n"
  }

  text = [
    if @has_contents { "{contents}Exhibit A Prices 9\n" } else { "" },
    if @has_recitals {
      "It is made between:\n(1) Acme Limited; and\n(2) Best Limited.\n"
    } else {
      ""
    },
    clauses,
    "Exhibit A\n1. {if @has_own_heading { "Prices" } else { "Duties" }}\nThe fee is £5.",
  ].join("")
  text.lines()
    .map(line => wrapped(line, @width else line.size + 1))
    .join(if @has_gaps { "\n\n" } else { "\n" })
}

test "a contract has the same clauses and links however it's laid out" (
  bodies: Bodies,
  layout: Layout,
) {
  // A contract doesn't end partway through a list.
  all = bodies + [Body.plain]
  var labels = List<Text>(), meant = List<Text>()
  for index, body in all {
    own = "{index + 1}.1"
    labels += ["{index + 1}", own]
    if body.said != "" { meant.push(body.said.replace("OWN", own)) }
  }

  read = contract_of(layout.text(all))
  expect read.outline.clauses.map(clause => clause.label)
    == labels + ["Exhibit A", "Exhibit A para 1"]
  expect read.links.map(link => summary(link.reading)).join("; ") == meant.join("; ")
}

test "a word of priority that's hyphenated is read whole, and quoted as it was pasted" {
  words = "Not-\nwithstanding clause 2.1, the Supplier shall pay."
  expect ranked(words) == "over 2.1"

  read = contract_of(ending_in(words))
  expect read.outline.quote(read.links[0].reference.sentence) == words
}

test "a sentence reads the same wherever one of its words is hyphenated" {
  sentence = each(
    "Notwithstanding any other provision of this Agreement, pay.",
    "Subject to subsection 2.1.",
    "Nothing herein shall exclude liability.",
    "Clause 1.1 takes precedence over clause 2 (excluding clause 2.1).",
  )
  hyphen = each("-\n", "- \n  ", "-\n\n", "\u{2010}\n", "\u{ad}\n")
  for words in [sentence, sentence.upper_ascii()] {
    for at in 2..words.size - 1 {
      if not words.bytes[at - 2..at + 2].all(byte => byte is 'a'..='z' | 'A'..='Z') { continue }
      broken = "{words[..at]}{hyphen}{words[at..]}"
      expect (broken, said(broken)) == (broken, said(words))

      read = contract_of(ending_in(broken))
      expect read.outline.quote(read.links[0].reference.sentence) == broken
    }
  }
}

test "a dash at the end of a line doesn't swallow the reference after it" {
  expect ranked("It shall pay-\nsubject to clause 2.1.") == "under 2.1"
  expect said("It shall obey-\nclause 2.1 at once.") == "3.1 mentions 2.1"
}
