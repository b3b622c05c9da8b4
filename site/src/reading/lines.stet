// The lines of a pasted text. Whether one runs on into the next is for breaks.stet to say.
import ./outline { Extent }

// A line that isn't blank, without the spaces around it.
pub data Line { words: Str, extent: Extent, follows_gap: Bool }

pub fn split(text: Str) -> List<Line> {
  var lines = List<Line>(), at = 0, follows_gap = true
  for raw in text.split('\n') {
    words = raw.trim()
    from = at + raw.size - raw.trim_start().size
    if not words.is_empty() {
      lines.push(Line { words, extent: Extent { from, to: from + words.size }, follows_gap })
    }

    follows_gap = words.is_empty()
    at += raw.size + 1
  }

  lines
}

pub fn ends_with_stop(line: Str) -> Bool {
  line.trim_suffix("”").trim_suffix("\"").bytes.last() is some('.' | ';' | ':')
}

pub fn starts_in_lower_case(words: Str) -> Bool { words.get(0) is some('a'..='z') }

// A line shorter than this ended because its author ended it, and not because the page did.
const least_wrapped_size = 45
const most_wrapped_size = 140

pub fn are_wrapped(lines: [Line]) -> Bool {
  lines.all(line => line.words.size <= most_wrapped_size)
}

pub fn is_full(line: Str) -> Bool { line.size >= least_wrapped_size }
