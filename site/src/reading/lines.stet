// What a line of pasted text looks like. Text from a PDF has a break at the end of every printed
// line, so a line may start with a number and still be the middle of a sentence.
import ./breaks
import ./numbers
import ./outline { Extent }
import ./sentences { hyphens }

// A line that isn't blank, without the spaces around it.
pub data Line { words: Str, extent: Extent, follows_gap: Bool }

pub fn split(text: Str) -> List<Line> {
  var lines = List<Line>(), at = 0, follows_gap = true
  for raw in text.split('\n') {
    words = raw.trim()
    from = at + raw.size - raw.trim_start().size
    if not words.is_empty() {
      lines.push(Line { words, extent: Extent { from, to: from + words.size }, follows_gap })
    }

    follows_gap = words.is_empty()
    at += raw.size + 1
  }

  lines
}

// A line shorter than this ended because its author ended it, and not because the page did.
const least_wrapped_size = 45
const most_wrapped_size = 140

pub fn are_wrapped(lines: [Line]) -> Bool {
  lines.all(line => line.words.size <= most_wrapped_size)
}

pub fn is_full(line: Str) -> Bool { line.size >= least_wrapped_size }

pub fn breaks_off(line: Str) -> Bool {
  last = (line.cut_last(' ').1 else "").lower_ascii()
  if last is "to" | "in" | "of" | "under" | "with" | "notwithstanding"
      and (last != "in" or breaks.ends_open(line)) {
    return true
  }

  is_full(line)
    and line[line.size - 1] is 'a'..='z' | ','
    and not line.ends_with("; and")
    and not line.ends_with("; or")
}

pub fn ends_with_stop(line: Str) -> Bool {
  line.trim_suffix("”").trim_suffix("\"").bytes.last() is some('.' | ';' | ':')
}

// Whether the line stops partway through a reference, as with "clause" or "clauses 9.1 and".
pub fn awaits_number(line: Str) -> Bool {
  words = line.lower_ascii().words().list().map(word => "{word}")
  last = words.last() else return false
  if numbers.is_clause_word(last) or hyphens.any(hyphen => last == "sub{hyphen}") { return true }
  number = if last is "and" | "or" | "to" | "through" {
    words.get(words.size - 2) else return false
  } else {
    last.strip_suffix(",") else return false
  }

  number.get(0) is some('0'..='9')
    and not number.ends_with(";")
    and words[max(words.size - 6, 0)..].any(word => numbers.is_clause_word(word))
}

pub fn starts_in_lower_case(words: Str) -> Bool { words.get(0) is some('a'..='z') }

const most_heading_words = 10

// Words that make a sentence, or that could be part of a reference. A heading isn't searched for
// references, so it mustn't have one.
const sentence_words: List<Text> = [
  "shall", "must", "may", "will", "is", "are", "means", "applies", "prevails", "overrides", "this",
  "notwithstanding", "despite", "nothing", "subject",
]

pub fn is_heading(words: Str) -> Bool {
  each_word = words.words().list()
  words.get(0) is some('A'..='Z')
    and words.bytes.last() is not some('.' | ';' | ':' | ',')
    and not is_hyphenated(words)
    and not words.bytes.any(byte => byte.is_digit())
    and each_word.size <= most_heading_words
    and not each_word.any(word => sentence_words.has(word.lower_ascii()))
    and not names_lettered_part(each_word)
    and not ranks_schedules(each_word)
}

// "The clauses prevail over the Schedules" is short, and has no number.
fn ranks_schedules(words: [Str]) -> Bool {
  lower = words.map(word => word.lower_ascii())
  lower.any(word => numbers.schedule_word(word) is not none)
    and lower.any(word => word is "over" | "override" | "supersede" | "supersedes")
}

fn is_hyphenated(line: Str) -> Bool {
  hyphens.any(hyphen => line.ends_with(hyphen) and not line.ends_with(" {hyphen}"))
}

fn names_lettered_part(words: [Str]) -> Bool {
  for index in 1..words.size {
    if numbers.takes_number(words[index - 1].lower_ascii())
        and numbers.is_schedule_number(words[index]) {
      return true
    }
  }

  false
}

const singular_verbs: List<Text> = [
  "shall", "will", "is", "does", "applies", "prevails", "overrides", "takes",
]

pub fn after_captions(rest: Str) -> Str {
  var words = rest
  while words.starts_with("(") and words.cut(')').1 is some(after) { words = after.trim_start() }
  words
}

// Whether the words that follow a clause's number say something about it, as in "SECTION 9 SHALL
// NOT APPLY" and "Clause 9 (Fees) is void".
pub fn is_predicate(rest: Str) -> Bool {
  first = after_captions(rest).cut(' ').0
  singular_verbs.has(first.lower_ascii())
    and (first == first.lower_ascii() or first == first.upper_ascii())
}

// Splits "Payment Terms. The Customer shall…" into its heading and the rest.
pub fn cut_heading(words: Str) -> (Str, Str)? {
  (heading, some(rest)) = words.cut_text(". ") else return none
  if not is_heading(heading) or heading.has('.') or heading.words().list().size > 6 { return none }
  (heading, rest.trim_start())
}
