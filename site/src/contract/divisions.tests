// Checks contracts whose numbers start afresh in each Article, or in each Part of a schedule.
import ../reading/references { Reading }
import ./contract { Contract, summary }
import ./corrections { Draft }
import ./fixtures { articles, parts }
import ./helpers { contract_of }
import ./review { Review }

// Each pair of clauses that one link ranks.
fn pairs(read: Contract) -> List<Text> {
  var found = List<Text>()
  for upper in 0..read.spans.size {
    for lower in 0..read.spans.size {
      if read.ranking.wordings.any(wording => wording.ranks(upper, lower)) {
        found.push("{read.label(upper)} over {read.label(lower)}")
      }
    }
  }

  found
}

test "an Article's Sections are its subclauses, and each has a name of its own" {
  read = contract_of(articles)
  expect read.outline.clauses.map(clause => clause.label) == [
    "Article 1", "Article 1 Section 1", "Article 1 Section 2",
    "Article 2", "Article 2 Section 1", "Article 2 Section 2",
  ]
  expect pairs(read) == [
    "Article 2 over Article 1 Section 2",
    "Article 2 Section 1 over Article 1 Section 2",
    "Article 2 Section 2 over Article 1 Section 2",
    "Article 2 Section 2 over Article 2 Section 1",
  ]
  expect Review(read).is_clear()
  expect pairs(contract_of(articles.replace("to Article", "to Section 2 of Article"))) == [
    "Article 2 Section 2 over Article 1 Section 2",
    "Article 2 Section 2 over Article 2 Section 1",
  ]
}

test "so are a Part's paragraphs" {
  read = contract_of(parts)
  expect pairs(read) == [
    "Schedule 1 Part 2 para 1 over 1.1",
    "Schedule 1 Part 2 para 1 over Schedule 1 Part 2 para 2",
  ]
  expect Review(read).is_clear()
  expect pairs(contract_of(parts.replace("paragraph 1 of ", ""))) == [
    "Schedule 1 Part 2 over 1.1",
    "Schedule 1 Part 2 para 1 over 1.1",
    "Schedule 1 Part 2 para 1 over Schedule 1 Part 2 para 2",
    "Schedule 1 Part 2 para 2 over 1.1",
  ]
}

// How a division and a clause in it are headed, cited and named, if D and N are their numbers.
table Kind   | opening: Str            | heading: Str          | line: Str    | whole: Str               | word: Str   | name: Str {
  sections   | ""                      | "ARTICLE R FEES"      | "Section N." | "Article R"              | "Section"   | "Article D Section N"
  plain      | ""                      | "Article D\nFees"     | "N."         | "Article D"              | "paragraph" | "Article D Section N"
  in_exhibit | "99. Pay.\nExhibit A\n" | "ARTICLE R"           | "Section N." | "Article R of Exhibit A" | "Section"   | "Exhibit A Article D Section N"
  parts      | "1. Pay.\nSchedule 1\n" | "PART D – Fees"       | "N."         | "Part D of Schedule 1"   | "paragraph" | "Schedule 1 Part D para N"
  numerals   | "99. Pay.\nAnnex B\n"   | "Part R"              | "N"          | "Part R of this Annex"   | "Section"   | "Annex B Part R para N"
  repeated   | "1. Pay.\n"             | "Schedule 1 – Part D" | "N."         | "Schedule 1, Part D"     | "paragraph" | "Schedule 1 Part D para N"
}

fn filled(form: Str, division: Int, number: Int) -> Text {
  numeral = "I".repeat(division + 1)
  form.split(' ')
    .list()
    .map(word => match word {
      "R" => "{numeral}"
      "D" | "D\nFees" => word.replace("D", "{division + 1}")
      "N" | "N." => word.replace("N", "{number}")
      else => "{word}"
    })
    .join(" ")
}

type Count = Int where 1 <= it <= 3
type Counts = List<Count> where 2 <= it.size <= 3

// Each clause's division and number.
fn numbered(counts: [Count], is_afresh: Bool) -> List<(Int, Int)> {
  var all = List<(Int, Int)>()
  for division, count in counts {
    for number in 1..=count {
      all.push((division, if is_afresh { number } else { all.size + 1 }))
    }
  }

  all
}

test "each way to cite a division or its clause ranks just that, from anywhere" (
  kind: Kind,
  counts: Counts,
  is_afresh: Bool,
  own: u8,
  other: u8,
) {
  all = numbered(counts, is_afresh)
  ((home, own_number), (division, number)) = (all[Int(own) % all.size], all[Int(other) % all.size])
  var text = "{kind.opening}"
  for index, (outer, inner) in all {
    if index == 0 or all[index - 1].0 != outer { text += filled(kind.heading, outer, 0) + "\n" }
    words = if (outer, inner) == (home, own_number) { "Subject to CITED, pay" } else { "Pay" }
    text += "{filled(kind.line, outer, inner)} {words}:\n(a) now.\n"
  }

  (whole, bare) = (filled(kind.whole, division, 0), "{kind.word} {number}")
  name = filled(kind.name, division, number)
  outer_name = name.cut_last(' ').0.cut_last(' ').0
  same = all.filter(it => it.1 == number).map(it => filled(kind.name, it.0, number))
  local = if all.has((home, number)) { ["{filled(kind.name, home, number)}"].list() } else { same }
  cases: List<(Text, List<Text>, List<Text>)> = [
    (whole, [outer_name], []),
    ("{bare} of {whole}", [name], []),
    ("{bare}(a) of {whole}", ["{name}(a)"], []),
    ("paragraph (a) of {bare} of {whole}", ["{name}(a)"], []),
    ("{whole} (other than {bare})", [outer_name], [name]),
    ("{kind.word} 12 of {whole}", [filled(kind.name, division, 12)], []),
    (bare, local, []),
  ]

  for (cited, targets, exceptions) in cases {
    pasted = text.replace("CITED", cited)
    read = contract_of(pasted)
    names = read.outline.clauses.map(clause => clause.label)
    expect Set.of(names).size == names.size
    expect all.all(it => {
      inner = filled(kind.name, it.0, it.1)
      read.outline.is_part_of("{inner}(a)", inner.cut_last(' ').0.cut_last(' ').0)
    })

    expect (pasted, read.links.map(it => (it.reading.targets, it.reading.exceptions)))
      == (pasted, [(targets, exceptions)].list())
    expect Review(read).unsure.size == if targets.size > 1 { 1 } else { 0 }
  }
}

// The readings of these words, in place of the first that the text has.
fn said_in(text: Str, words: Str) -> Text {
  before = if text == articles { "Subject to Article II," } else { "Subject to paragraph 1," }
  read = contract_of(text.replace(before, words))
  own = if text == articles { "Article 1 Section 2" } else { "Schedule 1 Part 2 para 2" }
  read.links
    .filter(link => read.label(link.reference.clause) == own)
    .map(link => summary(link.reading) + if link.reference.doubt is none { "" } else { "?" })
    .join("; ")
    .replace(own, "it")
}

test "a Section is also cited after its Article, and \"this\" means the nearest" {
  for (words, meant) in [
    ("Subject to Article II, Section 1,", "it yields to Article 2 Section 1"),
    ("Despite Article II, Section 1 hereof,", "it overrides Article 2 Section 1"),
    (
      "Despite Article II, Sections 1 and 2,",
      "it overrides Article 2 Section 1 and Article 2 Section 2",
    ),
    ("Article II, Section 1 shall not apply, and", "it overrides Article 2 Section 1"),
    (
      "Subject to Article II, Section 1 applies, and",
      "it yields to Article 2; it mentions Article 1 Section 1",
    ),
    ("Subject to Section 1 in Article II,", "it yields to Article 2 Section 1"),
    ("Subject to Section 1 of this Article,", "it yields to Article 1 Section 1"),
    ("Subject to Articles I to III,", "it yields to Article 1, Article 2 and Article 3"),
    ("Subject to Section 3,", "it yields to Article 1 Section 3"),
    ("Nothing in this Article limits that, and", "it overrides Article 1"),
    ("Nothing in this Section limits that, and", ""),
  ] {
    expect (words, said_in(articles, words)) == (words, meant)
  }
}

test "in a Part, \"clause\" is still the contract's, and a schedule's number may be any Part's" {
  for (words, meant) in [
    ("Subject to clause 1,", "it yields to 1"),
    ("Subject to Part 1,", "it yields to Schedule 1 Part 1"),
    ("Subject to Part 3,", "it yields to Schedule 1 Part 3"),
    ("Subject to Parts 1 and 2,", "it yields to Schedule 1 Part 1 and Schedule 1 Part 2"),
    ("Subject to this Part,", "it yields to Schedule 1 Part 2"),
    ("Subject to paragraph 1 of this Part,", "it yields to Schedule 1 Part 2 para 1"),
    ("Subject to Schedule 1, Part 1, paragraph 1,", "it yields to Schedule 1 Part 1 para 1"),
    (
      "Despite Schedule 1 (other than Part 1),",
      "it overrides Schedule 1 (except Schedule 1 Part 1)",
    ),
    (
      "Subject to Schedule 1, paragraph 1,",
      "it yields to Schedule 1 Part 1 para 1 and Schedule 1 Part 2 para 1?",
    ),
    ("Subject to section 9 of Part 1 of the Act,", "it mentions another document"),
    ("Subject to any part of clause 1,", "it yields to 1"),
  ] {
    expect (words, said_in(parts, words)) == (words, meant)
  }
}

test "numbers that don't start afresh in an Article keep their names" {
  for (text, names) in [
    ("ARTICLE I\nSection 1.1 Pay.\nARTICLE II\nSection 2.1 Go.", "1, 1.1, 2, 2.1"),
    ("Article 1 Fees\n2. Term\n2.1 A year.", "1, 2, 2.1"),
    ("1. Pay.\nPART 2 – TERM\n2. Stop.", "1, 2"),
    ("ARTICLE I FEES\nSection 1. Fees. Pay.\nARTICLE II\nGo.", "Article 1, Article 1 Section 1, 2"),
  ] {
    expect contract_of(text).outline.clauses.map(clause => clause.label).join(", ") == names
  }
}

test "numbers that start afresh aren't taken for a table of contents" {
  read =
    contract_of("ARTICLE IV\nSection 1. The Fees are due.\nARTICLE V\nSection 1. The Term ends.")
  expect read.outline.clauses.size == 4

  contents = "ARTICLE I SERVICES\nSection 1. Services 2\nARTICLE II LIABILITY\nSection 1. Cap 3\n"
  expect pairs(contract_of(contents + articles)) == pairs(contract_of(articles))
}

test "a long run of owners is read without overflowing the stack" {
  run = each("Schedule 1, Part 1 of ", "paragraph (a) of Section 1 of Article II of ", "Part 2 of ")
  expect contract_of(parts.replace("paragraph 1 of ", run.repeat(3000))).links.size > 1
}

test "a correction that names a paragraph by its old number stays, as a reference to nothing" {
  var draft = Draft { text: parts }
  reading = Reading { subjects: ["1.1"], force: :overrides, targets: ["Schedule 1 para 2"] }
  draft.correct(contract_of(parts).links[0].anchor, reading)
  read = Contract(draft)
  expect read.links[0].reading == reading and Review(read).missing_from(0) == ["Schedule 1 para 2"]
}
