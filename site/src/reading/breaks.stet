// Tells a line break that's only the page's, in the middle of a sentence, from the end of a heading
// or a title.
import ./lines { Line }
import ./markers
import ./numbers

// No heading ends in one of these.
const joining_words: List<Text> = [
  "the", "an", "any", "its", "this", "that", "and", "or", "nor", "of", "to", "as", "by", "for",
  "from", "with", "under", "between", "than", "if", "including", "excluding",
]

// One may end in these, as "Step In" does, but not at length.
const particles: List<Text> = ["in", "over"]
const most_phrasal_words = 3

fn last_word(line: Str) -> Str { line.cut_last(' ').1 else line }

// Whether the line's last word needs another after it. A list's "; and" doesn't.
pub fn ends_open(line: Str) -> Bool {
  last = last_word(line)
  if particles.has(last.lower_ascii()) {
    return particles.has(last) or line.count(" ") >= most_phrasal_words
  }

  (last == "a" or joining_words.has(last.lower_ascii()))
    and not (last.lower_ascii() is "and" | "or"
      and line.trim_suffix(last).trim_end().bytes.last() is some(';' | ','))
}

pub fn ends_in_noun_for_number(line: Str) -> Bool {
  numbers.takes_number(last_word(line).lower_ascii())
}

// A heading isn't searched for words of priority, so one with more words after it mustn't have any.
const priority_phrases: List<Text> = [
  "except",
  "save as",
  "save where",
  "save under",
  "save in",
  "unless",
  "regardless",
  "irrespective",
  "in spite",
  "neither",
  "without prejudice to",
  "without limiting",
  "no provision",
  "any other provision",
  "anything",
  "herein",
  "hereof",
  "any conflict",
  "a conflict",
  "any inconsistency",
  "the following",
]

pub fn has_priority(words: Str) -> Bool {
  padded = " {words.lower_ascii().replace(",", "")} "
  priority_phrases.any(phrase => padded.contains(" {phrase} "))
}

// Whether no sentence could begin as this line does.
pub fn carries_on(line: Str) -> Bool {
  markers.read_item(line) is none
    and (lines.starts_in_lower_case(line)
      or lines.is_predicate(line)
      or line.cut(' ').0 is "AND" | "OR" | "OF" | "OVER" | "ARE" | "PREVAIL")
}

// Whether a short line, which may look like a heading, is part of a sentence that `next` goes on
// with.
pub fn runs_on(line: Str, next: Str) -> Bool {
  ends_open(line)
    or has_priority(line)
    or (ends_in_noun_for_number(line) and next[0].is_digit())
    or carries_on(next)
}

// Whether a verb follows a number and its caption, as in "Schedule 1 (Fees) lists".
pub fn has_verb(rest: Str) -> Bool {
  words = lines.after_captions(rest)
  lines.is_predicate(words)
    or (lines.starts_in_lower_case(words) and not joining_words.has(words.cut(' ').0))
}

// Whether these lines come to a stop, with no break on the way that could be a title's end.
pub fn finish_sentence(ahead: [Line]) -> Bool {
  for index, line in ahead {
    marker = markers.read(line.words)?.marker
    is_cited = index > 0 and ends_in_noun_for_number(ahead[index - 1].words)
    if line.follows_gap
        or (marker is some(:item(_, _) | :part(_) | :decimal(_, _, :dotted | :bare))
          and not is_cited) {
      return false
    }

    if lines.ends_with_stop(line.words) or line.words.contains(". ") { return true }
    next = ahead.get(index + 1)?.words else return false
    goes_on = lines.is_full(line.words)
      or runs_on(line.words, next)
      or (line.words == line.words.upper_ascii() and not lines.is_heading(line.words))
    if not goes_on { return false }
  }

  false
}
