// The ways in which contracts number things: "9.1", "(a)", "(iv)", "Article IV" and "Schedule 2".

pub const clause_words: List<Text> = [
  "clause", "subclause", "sub-clause", "section", "subsection", "sub-section", "article",
  "paragraph", "subparagraph", "sub-paragraph", "para", "cl", "sec", "art", "§",
]

pub const schedule_words: List<Text> = ["schedule", "annex", "appendix", "exhibit", "attachment"]

// These three take a word in lower case, which may be a plural.
pub fn is_clause_word(word: Str) -> Bool { clause_words.has(word.trim_suffix("s")) }

pub fn schedule_word(word: Str) -> Text? {
  singular = match word {
    "annexes" => "annex"
    "appendices" => "appendix"
    else => word.trim_suffix("s")
  }

  if not schedule_words.has(singular) { return none }
  singular.first_bytes(1).upper_ascii() + singular[1..]
}

pub fn takes_number(word: Str) -> Bool { is_clause_word(word) or schedule_word(word) is not none }

const capitals = ascii_set_where(c => c is 'A'..='Z')
const letters = ascii_set_where(c => c is 'A'..='Z' | 'a'..='z')

// Reads "9.1" as [9, 1]. A clause that was added later may end in a letter, as "9.1A" does.
pub fn decimal_parts(number: Str) -> List<Int>? {
  var parts = List<Int>()
  for part in number.split('.') {
    digits = part.trim_end_chars(letters)
    if digits.size > 3 or part.size > digits.size + 1 { return none }
    parts.push(try digits.parse_digits(10))
  }

  if parts.size > 8 { return none }
  parts
}

// With no "clause" before it, a number such as "2.5m" or "2x" is an amount.
pub fn has_unit(number: Str) -> Bool { number.bytes is [.., '0'..='9', 'k' | 'm' | 'p' | 'x'] }

const roman_units: List<Text> = ["", "i", "ii", "iii", "iv", "v", "vi", "vii", "viii", "ix"]

// Reads a Roman numeral from 1 to 39, in either case.
pub fn roman_value(numeral: Str) -> Int? {
  lower = numeral.lower_ascii()
  for tens in 0..=3 {
    rest = lower.strip_prefix("x".repeat(tens)) else return none
    if roman_units.find_where(unit => unit == rest) is some(units) and tens + units > 0 {
      return tens * 10 + units
    }
  }

  none
}

pub type Style = letters | capitals | roman | roman_capitals | digits

// An item's place in a list, counted from 1.
pub data Place { style: Style, ordinal: Int }

pub fn Place.next(self) -> Place { Place { ..self, ordinal: @ordinal + 1 } }

// Returns each place that an item such as "b" could have. "i" has two, as a numeral and a letter.
pub fn places_of(item: Str) -> List<Place> {
  var places = List<Place>()
  first = item.get(0) else return places
  is_capital = capitals.has(first)
  if item.size <= 2 and item.parse_digits(10) is some(ordinal) {
    places.push(Place { style: :digits, ordinal })
  }

  if roman_value(item) is some(ordinal) {
    places.push(Place { style: if is_capital { :roman_capitals } else { :roman }, ordinal })
  }

  // After (z), a list goes on with (aa) and (bb).
  if first is 'a'..='z' | 'A'..='Z' and item.size <= 2 and item.bytes.all(byte => byte == first) {
    letter = Int(first) - if is_capital { 64 } else { 96 }
    ordinal = letter + 26 * (item.size - 1)
    places.push(Place { style: if is_capital { :capitals } else { :letters }, ordinal })
  }

  places
}

// Whether `next` is a number that could come straight after `current`, as 9.1.1, 9.2, 10 and 10.1
// could after 9.1.
pub fn comes_next(current: [Int], next: [Int]) -> Bool {
  for level, part in next {
    if current.get(level) == part { continue }
    return part == (current.get(level) else 0) + 1 and next[level + 1..].all(rest => rest == 1)
  }

  false
}

// A schedule is named by a number, a letter or a Roman numeral.
pub fn is_schedule_number(number: Str) -> Bool {
  decimal_parts(number) is not none
    or (number == number.upper_ascii() and not places_of(number).is_empty())
}

// Numbers start again from 1 in each of these, so its clauses' labels include its own. An Article
// is one only if it has such Sections, and otherwise its label is just its number.
pub type Division = schedule | part | article

// Says what a label such as "Schedule 1 Part 2" names, whether or not the contract has it.
pub fn division_of(label: Str) -> Division? {
  (rest, some(number)) = label.cut_last(' ') else return none
  word = rest.cut_last(' ').1 else rest
  if number.has('(') { return none }
  if word == "Part" { return :part }
  if word == "Article" { return :article }
  if schedule_words.has(word.lower_ascii()) { :schedule } else { none }
}

pub fn label_in(division: Str, number: Str) -> Text {
  "{division} {if division_of(division) == :article { "Section" } else { "para" }} {number}"
}

pub fn is_article_word(word: Str) -> Bool { word.trim_suffix("s") is "article" | "art" }

expect decimal_parts("9.01.2A") == some([9, 1, 2])

expect decimal_parts("2027") is none
  and decimal_parts("9.") is none
  and decimal_parts("1st") is none

expect roman_value("XIV") == 14 and roman_value("xx") == 20 and roman_value("vix") is none
expect places_of("i").map(place => place.ordinal) == [1, 9]
expect places_of("bb") == [Place { style: :letters, ordinal: 28 }] and places_of("the") == []
expect comes_next([9, 1], [9, 1, 1]) and comes_next([9, 1], [10, 1]) and comes_next([], [1])
expect not comes_next([9, 1], [9, 3]) and not comes_next([9, 1], [9])
