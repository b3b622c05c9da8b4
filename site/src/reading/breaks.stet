// Decides whether a line runs on into the next. Text from a PDF has a break at the end of every
// printed line, so a line may start with a number and still be the middle of a sentence, and a
// short one may be a heading or only a sentence's first words.
//
// The parser's questions come first. They rest on three kinds of sign, which follow: how a line
// ends, how one begins, and whether one looks like a heading.
import ./lines { Line }
import ./markers { Form, Marked }
import ./numbers
import ./sentences { hyphens }

// A line, and what the lines around it say of it.
pub data Surroundings {
  words: Str,
  follows_gap: Bool,
  previous: Str,
  previous_end: Int,
  ahead: [Line],
  // The line before breaks off, which counts against any number on this one.
  is_mid_sentence: Bool,
  // The line before has no stop, and isn't plainly a heading. That's a weaker sign, which counts
  // only along with another, such as a number that's out of turn.
  may_be_mid_sentence: Bool,
  is_mid_reference: Bool,
  is_mid_list: Bool,
}

// A sentence or a list is taken to have ended if it doesn't go on within this many lines.
const lines_ahead = 30

pub fn Surroundings.new(all: [Line], index: Int) -> Surroundings {
  (previous, follows_gap) = (all.get(index - 1)?.words else "", all[index].follows_gap)
  is_mid_list = [":", ";", "; and", "; or"].any(ending => previous.ends_with(ending))
  marked = markers.read(previous)
  words = marked?.rest else previous
  is_plain_heading = is_heading(words) and not has_priority(words) and cut_heading(words) is none
  follows_heading = marked is not none and is_plain_heading
  is_unfinished = words.bytes.last() is some('a'..='z' | 'A'..='Z' | ',') and not is_mid_list
  Surroundings {
    words: all[index].words,
    follows_gap,
    previous,
    previous_end: all.get(index - 1)?.extent.to else 0,
    ahead: all[index + 1..min(index + 1 + lines_ahead, all.size)],
    is_mid_sentence: not follows_heading and not follows_gap and breaks_off(previous),
    may_be_mid_sentence: ends_open(words)
      or ends_in_noun_for_number(words)
      or (is_unfinished and not is_plain_heading and not follows_gap),
    is_mid_reference: not follows_heading and awaits_number(previous),
    is_mid_list,
  }
}

fn Surroundings.next_line(self) -> Str { @ahead.first()?.words else "" }

// Whether the line's number, which `rest` follows, could be in a sentence, and begin the line only
// because that's wrapped.
pub fn Surroundings.may_be_cited(self, form: Form, rest: Str) -> Bool {
  if markers.read_item(rest) is not none { return false }
  match form {
    :dotted => @may_be_mid_sentence
      and (lines.is_full(@previous) or ends_open(@previous) or ends_in_noun_for_number(@previous))
    :bare => @may_be_mid_sentence
    :named | :article =>
      @may_be_mid_sentence or carries_on(rest) or has_verb("{rest} {@next_line()}".trim())
  }
}

// The next number such as "9" or "9.1" that begins a line, and isn't only cited there.
pub fn Surroundings.next_parts(self) -> List<Int> {
  for index, line in @ahead {
    some(Marked { marker: :decimal(_, parts, form), rest }) = markers.read(line.words) else continue
    previous = @ahead.get(index - 1)?.words else @words
    is_cited =
      awaits_number(previous) or (form != :dotted and (ends_open(previous) or has_verb(rest)))
    if not is_cited { return parts }
  }

  []
}

// Whether these words, after "Schedule 1" or "Part 1", make the line a title.
pub fn Surroundings.is_title(self, rest: Str) -> Bool {
  is_sentence = lines.starts_in_lower_case(rest)
    or lines.ends_with_stop(rest)
    or @is_wrapped_sentence(rest)
    or @ends_sentence()
  not @is_mid_sentence and (not is_sentence or (@follows_gap and is_heading(rest.trim_suffix("."))))
}

// A title may be wrapped too, as "Exhibit A" and "to the Lease" are, but then it comes to no stop.
fn Surroundings.is_wrapped_sentence(self, rest: Str) -> Bool {
  (next, after) = (@next_line(), after_captions(rest))
  goes_on = (ends_open(@previous) and not @follows_gap)
    or ends_open(rest)
    or rest.ends_with(",")
    or [after, next].any(words => carries_on(words) and words.cut(' ').0 != "to")
    or (0 < after.size < rest.size and next == next.upper_ascii())
    or has_verb("{rest} {next}".trim())
  has_verb(rest) or (goes_on and finish_sentence(@ahead))
}

// "Schedule 1." may be a title after a line with no stop, but then has a heading or a "1" next.
fn Surroundings.ends_sentence(self) -> Bool {
  next = @next_line()
  is_titled = is_heading(next) or markers.read(next)?.marker is some(:decimal("1", _, _) | :part(_))
  @may_be_mid_sentence
    and not @follows_gap
    and lines.ends_with_stop(@words)
    and (ends_open(@previous) or not is_titled)
}

// Whether a line that passes for a title could still be part of a sentence, as in capitals.
pub fn Surroundings.may_be_sentence(self) -> Bool {
  next = @next_line()
  not @follows_gap
    and (next == next.upper_ascii() or lines.starts_in_lower_case(next))
    and finish_sentence(@ahead)
}

// Whether these lines come to a stop, with no break on the way that could be a title's end.
fn finish_sentence(ahead: [Line]) -> Bool {
  for index, line in ahead {
    marker = markers.read(line.words)?.marker
    is_cited = index > 0 and ends_in_noun_for_number(ahead[index - 1].words)
    if line.follows_gap
        or (marker is some(:item(_, _) | :part(_) | :decimal(_, _, :dotted | :bare))
          and not is_cited) {
      return false
    }

    if lines.ends_with_stop(line.words) or line.words.contains(". ") { return true }
    next = ahead.get(index + 1)?.words else return false
    goes_on = lines.is_full(line.words)
      or runs_on(line.words, next)
      or (line.words == line.words.upper_ascii() and not is_heading(line.words))
    if not goes_on { return false }
  }

  false
}

// Whether a short line, which may look like a heading, is part of a sentence that `next` goes on
// with.
pub fn runs_on(line: Str, next: Str) -> Bool {
  ends_open(line)
    or has_priority(line)
    or (ends_in_noun_for_number(line) and next[0].is_digit())
    or carries_on(next)
}

// Whether the line stops where a number on the next could be part of its sentence.
pub fn breaks_off(line: Str) -> Bool {
  if line.has(' ') and ending_of(line).leads_to_citation { return true }

  lines.is_full(line)
    and line[line.size - 1] is 'a'..='z' | ','
    and not line.ends_with("; and")
    and not line.ends_with("; or")
}

// What a line's last word says. An open one needs another word after it, so no heading ends in it.
table Ending      | is_open: Bool | leads_to_citation: Bool {
  plain           | false         | false
  joining         | true          | false
  preposition     | true          | true
  notwithstanding | false         | true
}

const citing_prepositions: List<Text> = ["of", "to", "with", "under"]

const joining_words: List<Text> = citing_prepositions + [
  "the", "an", "any", "its", "this", "that", "and", "or", "nor", "as", "by", "for", "from",
  "between", "than", "if", "including", "excluding",
]

// A heading may end in a word such as "In", as "Step In" does, but not at length.
const most_phrasal_words = 3

fn ending_of(line: Str) -> Ending {
  last = last_word(line)
  word = last.lower_ascii()
  match word {
    "in" | "over" if last != word and line.count(" ") < most_phrasal_words => :plain
    "in" => :preposition
    "over" => :joining
    "notwithstanding" => :notwithstanding
    // A list's "; and" ends its item.
    "and" | "or" if line.trim_suffix(last).trim_end().bytes.last() is some(';' | ',') => :plain
    _ if last == "a" or joining_words.has(word) => if citing_prepositions.has(word) {
      :preposition
    } else {
      :joining
    }
    else => :plain
  }
}

fn last_word(line: Str) -> Str { line.cut_last(' ').1 else line }

fn ends_open(line: Str) -> Bool { ending_of(line).is_open }

fn ends_in_noun_for_number(line: Str) -> Bool {
  numbers.takes_number(last_word(line).lower_ascii())
}

// Whether the line stops partway through a reference, as with "clause" or "clauses 9.1 and".
fn awaits_number(line: Str) -> Bool {
  words = line.lower_ascii().words().list().map(word => "{word}")
  last = words.last() else return false
  if numbers.is_clause_word(last) or hyphens.any(hyphen => last == "sub{hyphen}") { return true }
  number = if last is "and" | "or" | "to" | "through" {
    words.get(words.size - 2) else return false
  } else {
    last.strip_suffix(",") else return false
  }

  number.get(0) is some('0'..='9')
    and not number.ends_with(";")
    and words[max(words.size - 6, 0)..].any(word => numbers.is_clause_word(word))
}

// Whether no sentence could begin as this line does.
fn carries_on(line: Str) -> Bool {
  markers.read_item(line) is none
    and (lines.starts_in_lower_case(line)
      or is_predicate(line)
      or line.cut(' ').0 is "AND" | "OR" | "OF" | "OVER" | "ARE" | "PREVAIL")
}

// Whether a verb follows a number and its caption, as in "Schedule 1 (Fees) lists".
fn has_verb(rest: Str) -> Bool {
  words = after_captions(rest)
  is_predicate(words)
    or (lines.starts_in_lower_case(words) and not joining_words.has(words.cut(' ').0))
}

const singular_verbs: List<Text> = [
  "shall", "will", "is", "does", "applies", "prevails", "overrides", "takes",
]

fn after_captions(rest: Str) -> Str {
  var words = rest
  while words.starts_with("(") and words.cut(')').1 is some(after) { words = after.trim_start() }
  words
}

// Whether the words that follow a clause's number say something about it, as in "SECTION 9 SHALL
// NOT APPLY" and "Clause 9 (Fees) is void".
pub fn is_predicate(rest: Str) -> Bool {
  first = after_captions(rest).cut(' ').0
  singular_verbs.has(first.lower_ascii())
    and (first == first.lower_ascii() or first == first.upper_ascii())
}

const most_heading_words = 10

// Words that make a sentence, or that could be part of a reference. A heading isn't searched for
// references, so it mustn't have one.
const sentence_words: List<Text> = [
  "shall", "must", "may", "will", "is", "are", "means", "applies", "prevails", "overrides", "this",
  "notwithstanding", "despite", "nothing", "subject",
]

pub fn is_heading(words: Str) -> Bool {
  each_word = words.words().list()
  words.get(0) is some('A'..='Z')
    and words.bytes.last() is not some('.' | ';' | ':' | ',')
    and not ends_in_hyphen(words)
    and not words.bytes.any(byte => byte.is_digit())
    and each_word.size <= most_heading_words
    and not each_word.any(word => sentence_words.has(word.lower_ascii()))
    and not names_lettered_part(each_word)
    and not ranks_schedules(each_word)
}

// "The clauses prevail over the Schedules" is short, and has no number.
fn ranks_schedules(words: [Str]) -> Bool {
  lower = words.map(word => word.lower_ascii())
  lower.any(word => numbers.schedule_word(word) is not none)
    and lower.any(word => word is "over" | "override" | "supersede" | "supersedes")
}

fn ends_in_hyphen(line: Str) -> Bool {
  hyphens.any(hyphen => line.ends_with(hyphen) and not line.ends_with(" {hyphen}"))
}

fn names_lettered_part(words: [Str]) -> Bool {
  for index in 1..words.size {
    if numbers.takes_number(words[index - 1].lower_ascii())
        and numbers.is_schedule_number(words[index]) {
      return true
    }
  }

  false
}

// Splits "Payment Terms. The Customer shall…" into its heading and the rest.
pub fn cut_heading(words: Str) -> (Str, Str)? {
  (heading, some(rest)) = words.cut_text(". ") else return none
  if not is_heading(heading) or heading.has('.') or heading.words().list().size > 6 { return none }
  (heading, rest.trim_start())
}

// A heading isn't searched for words of priority, so one with more words after it mustn't have any.
const priority_phrases: List<Text> = [
  "except",
  "save as",
  "save where",
  "save under",
  "save in",
  "unless",
  "regardless",
  "irrespective",
  "in spite",
  "neither",
  "without prejudice to",
  "without limiting",
  "no provision",
  "any other provision",
  "anything",
  "herein",
  "hereof",
  "any conflict",
  "a conflict",
  "any inconsistency",
  "the following",
]

fn has_priority(words: Str) -> Bool {
  padded = " {words.lower_ascii().replace(",", "")} "
  priority_phrases.any(phrase => padded.contains(" {phrase} "))
}
