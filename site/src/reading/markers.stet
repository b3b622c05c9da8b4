// Recognizes the number at the start of a line. Whether that really begins a clause depends on the
// lines around it, which is for parser.stet to decide.
import ./numbers

pub type Marker =
  | decimal(number: Text, parts: List<Int>, form: Form)
  | item(name: Text, is_bracketed: Bool)
  | schedule(label: Text)
  | part(label: Text)

// "9 Liability" is bare, "9." and "9.1" are dotted, and "Section 9" is named, as is "Article 9.1".
pub type Form = bare | dotted | named | article

// A marker, and the rest of its line.
pub data Marked { marker: Marker, rest: Str }

const blanks = ascii_set(" \t")
const word_ends = ascii_set(" \t(:")

pub fn read(line: Str) -> Marked? {
  if read_item(line) is some(marked) { return marked }
  (word, rest) = first_word(line)
  lower = word.lower_ascii()
  if lower is "clause" | "section" | "article" | "§" { return read_decimal(rest, after: word) }
  if lower == "part" { return read_part(rest) }
  if numbers.schedule_words.has(lower) { return read_schedule(word, rest) }
  read_decimal(line)
}

fn first_word(line: Str) -> (Str, Str) {
  end = line.bytes.find_in(word_ends) else line.size
  (line[..end], line[end..].trim_start_chars(blanks))
}

// Skips the punctuation between a number and its heading, as in "Schedule 1 – Fees".
fn after_dash(rest: Str) -> Str {
  rest.trim_prefix(":").trim_prefix("-").trim_prefix("–").trim_prefix("—").trim_start()
}

fn read_decimal(line: Str, after: Str = "") -> Marked? {
  is_named = not after.is_empty()
  (word, rest) = first_word(line)
  written = word.trim_suffix(")").trim_suffix(".").trim_suffix(".0")
  number = if is_named and numbers.roman_value(written) is some(value) {
    "{value}"
  } else {
    "{written}"
  }

  if not is_named and numbers.has_unit(number) { return none }

  parts = try numbers.decimal_parts(number)
  form: Form = if after.lower_ascii() == "article" and parts.size == 1 {
    :article
  } else if is_named {
    :named
  } else if word == written and parts.size == 1 {
    :bare
  } else {
    :dotted
  }

  Marked { marker: :decimal(number, parts, form), rest: after_dash(rest) }
}

fn read_schedule(word: Str, line: Str) -> Marked? {
  (written, rest) = first_word(line)
  number = written.trim_suffix(".")
  if not numbers.is_schedule_number(number) { return none }
  name = try numbers.schedule_word(word.lower_ascii())
  Marked { marker: :schedule("{name} {number}"), rest: after_dash(rest) }
}

fn read_part(line: Str) -> Marked? {
  (written, rest) = first_word(line)
  number = written.trim_suffix(".")
  if not numbers.is_schedule_number(number) or rest.get(0) is some('a'..='z') { return none }
  Marked { marker: :part("Part {number}"), rest: after_dash(rest) }
}

// Reads "(a)", "a)" or "a.".
pub fn read_item(line: Str) -> Marked? {
  is_bracketed = line.starts_with("(")
  (name, after) = if is_bracketed { line[1..].cut(')') } else { line.cut_in(ascii_set(".)")) }
  rest = try after
  if numbers.places_of(name).is_empty() { return none }
  if not is_bracketed and (name[0].is_digit() or rest == rest.trim_start()) { return none }
  Marked { marker: :item(name, is_bracketed), rest: rest.trim_start() }
}

expect read("9.1\tThe cap") == Marked { marker: :decimal("9.1", [9, 1], :dotted), rest: "The cap" }
expect read("ARTICLE IV – FEES") == Marked { marker: :decimal("4", [4], :article), rest: "FEES" }
expect read("30 days") == Marked { marker: :decimal("30", [30], :bare), rest: "days" }
expect read("SCHEDULE 2: Fees") == Marked { marker: :schedule("Schedule 2"), rest: "Fees" }
expect read("(iv) fraud") == Marked { marker: :item("iv", true), rest: "fraud" }
expect read("b. fraud") == Marked { marker: :item("b", false), rest: "fraud" }

expect read("i.e. fraud") is none
  and read("(the Fees)") is none
  and read("Schedule of fees") is none
