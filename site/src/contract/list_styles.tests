// The ways that a drafter might write a known set of clauses as a list.

pub const labels: List<Text> = [
  "1", "1.1", "1.2", "2", "2.1", "2.1(a)", "2.1(b)", "2.2", "2.3", "3",
]

pub const opening =
  "1. A.\n1.1 B.\n1.2 C.\n2. D.\n2.1 E:\n(a) f;\n(b) g.\n2.2 H.\n2.3 I.\n3. J.\n4. "

pub const own = 10

pub type Label = Int where 0 <= it < 10

pub fn is_within(inner: Int, outer: Int) -> Bool { labels[inner].starts_with(labels[outer]) }

// It's a range if `last` comes after the whole of `first`, and otherwise just `first`.
pub data Run { first: Label, last: Label }

fn Run.is_range(self) -> Bool { @first < @last and not is_within(@last, @first) }

pub fn Run.has(self, clause: Int) -> Bool {
  if not @is_range() { return is_within(clause, @first) }
  is_within(clause, @last) or (@first <= clause < @last and not is_within(@last, clause))
}

pub table Noun | one: Str  | many: Str {
  clause       | "Clause"  | "Clauses"
  section      | "Section" | "Sections"
  sign         | "§"       | "§§"
}

pub table Through | words: Str {
  to              | " to "
  through         | " through "
  dash            | " – "
  long_dash       | "—"
  fixed_hyphen    | "\u{2011}"
  through_to      | " through to "
}

pub table Ending | words: Str {
  also           | " and "
  either         | " or "
  serial         | ", and "
  sign           | " & "
}

pub data Style { noun: Noun, through: Through, ending: Ending, is_repeated: Bool }

pub fn Style.list(self, members: [Text]) -> Text {
  var text = "{@first()} {members[0]}"
  for index in 1..members.size {
    ending = if members.size == 2 and @ending == :serial { Ending.also } else { @ending }
    text += "{if index == members.size - 1 { ending.words } else { ", " }}{@again()}{members[index]}"
  }

  text
}

pub fn Style.run(self, run: Run) -> Text {
  if not run.is_range() { return labels[run.first] }
  "{labels[run.first]}{@through.words}{@again()}{labels[run.last]}"
}

pub fn Style.first(self) -> Str {
  if @is_repeated { @noun.one } else { @noun.many }
}

fn Style.again(self) -> Text {
  if @is_repeated { "{@noun.one} " } else { "" }
}
