// What a line of pasted text looks like. Text from a PDF has a break at the end of every printed
// line, so a line may start with a number and still be the middle of a sentence.
import unicode
import ./breaks
import ./markers { Marker }
import ./numbers
import ./outline { Extent }
import ./sentences { hyphens }

// A line that isn't blank, without the spaces around it.
pub data Line { words: Str, extent: Extent, follows_gap: Bool }

// Drops each character that can't be seen, such as a direction mark or a joiner.
pub fn without_invisibles(text: Str) -> Text {
  var visible = "", rest = text
  while rest.next_char() is some(char) {
    if not unicode.is_default_ignorable(char) or (char == '\u{ad}' and breaks_word(visible, rest)) {
      visible.push_char(char)
    }
  }

  visible
}

// A soft hyphen shows only where a word goes on to the next line.
fn breaks_word(before: Str, after: Str) -> Bool {
  var start = before, rest = after, is_broken = false
  if start.next_back() is not some(last) or not unicode.is_letter(last) { return false }
  while rest.next_char() is some(char) {
    if char.is_space() or unicode.is_default_ignorable(char) {
      is_broken = is_broken or is_line_break(char)
    } else {
      return is_broken and unicode.is_letter(char)
    }
  }

  false
}

fn is_line_break(char: Char) -> Bool { char is '\n' | '\r' | '\u{c}' | '\u{2028}' | '\u{2029}' }

// Makes every kind of space and line break plain, and leaves the words alone.
pub fn with_plain_spaces(text: Str) -> Text {
  var plain = ""
  for char in text.replace("\r\n", "\n").chars {
    match char {
      _ if is_line_break(char) => plain.push('\n')
      '\u{a0}' | '\u{2002}'..='\u{200a}' | '\u{202f}' => plain.push(' ')
      else => plain.push_char(char)
    }
  }

  plain
}

// Drops the marks that make a line a heading or bold in Markdown, which would hide its number.
pub fn without_markdown(text: Str) -> Text {
  text.lines()
    .map(line => {
      unheaded = if line.starts_with("#") { line.trim_start_chars(ascii_set("# ")) } else { line }
      is_bold = unheaded.starts_with("**") and not unheaded.starts_with("***")
      if is_bold { unheaded[2..].replace_first("**", "") } else { "{unheaded}" }
    })
    .join("\n")
}

pub fn split(text: Str) -> List<Line> {
  var lines = List<Line>(), at = 0, follows_gap = true
  for raw in text.split('\n') {
    words = raw.trim()
    from = at + raw.size - raw.trim_start().size
    if not words.is_empty() {
      lines.push(Line { words, extent: Extent { from, to: from + words.size }, follows_gap })
    }

    follows_gap = words.is_empty()
    at += raw.size + 1
  }

  lines
}

// A line shorter than this ended because its author ended it, and not because the page did.
const least_wrapped_size = 45
const most_wrapped_size = 140

pub fn are_wrapped(lines: [Line]) -> Bool {
  lines.all(line => line.words.size <= most_wrapped_size)
}

pub fn is_full(line: Str) -> Bool { line.size >= least_wrapped_size }

pub fn breaks_off(line: Str) -> Bool {
  last = (line.cut_last(' ').1 else "").lower_ascii()
  if last is "to" | "in" | "of" | "under" | "with" | "notwithstanding"
      and (last != "in" or breaks.ends_open(line)) {
    return true
  }

  is_full(line)
    and line[line.size - 1] is 'a'..='z' | ','
    and not line.ends_with("; and")
    and not line.ends_with("; or")
}

pub fn ends_with_stop(line: Str) -> Bool {
  line.trim_suffix("”").trim_suffix("\"").bytes.last() is some('.' | ';' | ':')
}

// Whether the line stops partway through a reference, as with "clause" or "clauses 9.1 and".
pub fn awaits_number(line: Str) -> Bool {
  words = line.lower_ascii().words().list().map(word => "{word}")
  last = words.last() else return false
  if numbers.is_clause_word(last) or hyphens.any(hyphen => last == "sub{hyphen}") { return true }
  number = if last is "and" | "or" | "to" | "through" {
    words.get(words.size - 2) else return false
  } else {
    last.strip_suffix(",") else return false
  }

  number.get(0) is some('0'..='9')
    and not number.ends_with(";")
    and words[max(words.size - 6, 0)..].any(word => numbers.is_clause_word(word))
}

pub fn starts_in_lower_case(words: Str) -> Bool { words.get(0) is some('a'..='z') }

const most_heading_words = 10

// Words that make a sentence, or that could be part of a reference. A heading isn't searched for
// references, so it mustn't have one.
const sentence_words: List<Text> = [
  "shall", "must", "may", "will", "is", "are", "means", "applies", "prevails", "overrides", "this",
  "notwithstanding", "despite", "nothing", "subject",
]

pub fn is_heading(words: Str) -> Bool {
  each_word = words.words().list()
  words.get(0) is some('A'..='Z')
    and words.bytes.last() is not some('.' | ';' | ':' | ',')
    and not is_hyphenated(words)
    and not words.bytes.any(byte => byte.is_digit())
    and each_word.size <= most_heading_words
    and not each_word.any(word => sentence_words.has(word.lower_ascii()))
    and not names_lettered_part(each_word)
    and not ranks_schedules(each_word)
}

// "The clauses prevail over the Schedules" is short, and has no number.
fn ranks_schedules(words: [Str]) -> Bool {
  lower = words.map(word => word.lower_ascii())
  lower.any(word => numbers.schedule_word(word) is not none)
    and lower.any(word => word is "over" | "override" | "supersede" | "supersedes")
}

fn is_hyphenated(line: Str) -> Bool {
  hyphens.any(hyphen => line.ends_with(hyphen) and not line.ends_with(" {hyphen}"))
}

fn names_lettered_part(words: [Str]) -> Bool {
  for index in 1..words.size {
    if numbers.takes_number(words[index - 1].lower_ascii())
        and numbers.is_schedule_number(words[index]) {
      return true
    }
  }

  false
}

const singular_verbs: List<Text> = [
  "shall", "will", "is", "does", "applies", "prevails", "overrides", "takes",
]

pub fn after_captions(rest: Str) -> Str {
  var words = rest
  while words.starts_with("(") and words.cut(')').1 is some(after) { words = after.trim_start() }
  words
}

// Whether the words that follow a clause's number say something about it, as in "SECTION 9 SHALL
// NOT APPLY" and "Clause 9 (Fees) is void".
pub fn is_predicate(rest: Str) -> Bool {
  first = after_captions(rest).cut(' ').0
  singular_verbs.has(first.lower_ascii())
    and (first == first.lower_ascii() or first == first.upper_ascii())
}

// Splits "Payment Terms. The Customer shall…" into its heading and the rest.
pub fn cut_heading(words: Str) -> (Str, Str)? {
  (heading, some(rest)) = words.cut_text(". ") else return none
  if not is_heading(heading) or heading.has('.') or heading.words().list().size > 6 { return none }
  (heading, rest.trim_start())
}

// A table of contents numbers its lines just as the clauses are numbered. This returns the line
// that comes after one, or 0 if there's none.
pub fn after_contents(lines: [Line]) -> Int {
  first = lines.find_where(line => first_heading(line) is not none) else return 0
  if markers.read((lines.get(first + 1) else return 0).words) is none { return 0 }
  if opens_division(lines[..first]) { return 0 }

  // Sentences may follow a table of contents, as recitals do, but none comes among its entries.
  var follows_sentence = false
  for index in first + 1..lines.size {
    // An Article's own Section 1 may begin with the same word as it does.
    is_alike = is_article(lines[index]) or not is_article(lines[first])
    if is_alike and first_heading(lines[index]) == first_heading(lines[first]) { return index }

    is_sentence = ends_with_stop(lines[index].words)
    match markers.read(lines[index].words)?.marker {
      // A number with no dot may begin a party's address.
      some(:decimal(_, _, :bare)) => if is_sentence { return 0 }
      some(:decimal(_, _, _) | :schedule(_)) => if is_sentence or follows_sentence { return 0 }
      else => {}
    }

    follows_sentence = follows_sentence or is_sentence
  }

  0
}

// Whether an Article or a Part has begun, as in an extract, so that a "1" is only the first of
// that.
fn opens_division(lines: [Line]) -> Bool {
  all = lines.filter_map(line => markers.read(line.words)?.marker)
  all.any(it => it is :decimal(_, _, :article))
    or (all.any(it => it is :decimal(_, _, :dotted)) and all.any(it => it is :part(_)))
}

fn is_article(line: Line) -> Bool {
  markers.read(line.words)?.marker is some(:decimal(_, _, :article))
}

// The first word of clause 1, if this line begins that.
fn first_heading(line: Line) -> Text? {
  marked = try markers.read(line.words)
  if marked.marker is not :decimal("1", _, _) { return none }
  marked.rest.cut_in(ascii_set(" \t.")).0.lower_ascii()
}
