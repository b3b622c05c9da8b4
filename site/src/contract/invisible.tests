// Checks that a character which can't be seen changes no reading.
import ../reading/references { Reading }
import ./contract { Contract }
import ./corrections { Anchor, Draft }
import ./fixtures { despite_all, licence }
import ./helpers { all_read, check }
import ./sample

test "a mark before a number hides no circle, missing clause or exception" {
  check(
    [
      "2.1 Subject to clause 3.1, liability is capped.",
      "3.1 Subject to clause \u{200e}2.1, it shall pay.",
    ],
    ["2.1 xx 3.1"],
    to_settle: 1,
  )
  check(["3.1 Subject to clause \u{200e}2.9, it shall pay."], [], to_settle: 1)
  check(
    ["3.1 {despite_all} (other than clause \u{200e}2.2), it shall pay."],
    ["3.1 >> 2.1", "3.1 ? 2.2"],
  )
}

test "nor does one in a word, or before a clause's own number" {
  mark = each("\u{200e}", "\u{200f}", "\u{202a}", "\u{202c}", "\u{200d}", "\u{2060}", "\u{ad}")
  check(
    [
      "2.1 Liability is capped.\n{mark}2.1A Refunds are capped.",
      "3.1 Not{mark}withstanding clause {mark}2.2, it shall pay.",
      "3.2 Subject to clause 2.1A, interest is due.",
    ],
    ["3.1 >> 2.2", "2.1A >> 3.2"],
  )
}

table Mark        | text: Str {
  left_to_right   | "\u{200e}"
  right_to_left   | "\u{200f}"
  arabic_letter   | "\u{61c}"
  embedding       | "\u{202a}"
  pop             | "\u{202c}"
  forced          | "\u{202e}"
  isolate         | "\u{2066}"
  pop_isolate     | "\u{2069}"
  joiner          | "\u{200d}"
  non_joiner      | "\u{200c}"
  word_joiner     | "\u{2060}"
  grapheme_joiner | "\u{34f}"
  soft_hyphen     | "\u{ad}"
}

// A soft hyphen that ends a line, between two letters, is a word's hyphen.
fn marked(text: Str, at: Int, mark: Mark) -> Text {
  if not text.is_boundary(at) { return marked(text, at - 1, mark) }

  is_hyphen = mark == :soft_hyphen
    and text[..at].lower_ascii().bytes.last() is some('a'..='z')
    and text[at..].trim_start().lower_ascii().get(0) is some('a'..='z')
    and text[at..].trim_start_chars(ascii_set(" \r")).starts_with("\n")
  if is_hyphen { text } else { "{text[..at]}{mark.text}{text[at..]}" }
}

test "a contract reads the same with any one mark, wherever that falls" {
  mark = Mark.all[each(0..Mark.all.size)]
  text = "## 1. Fees\r\n1.1 Not-\nwithstanding 2(a), pay.\n\n2 Despite Part A,\r\n(a) go.\nAnnex 1\nPart A"
  for at in 0..=text.size {
    expect (at, all_read(marked(text, at, mark))) == (at, all_read(text))
  }
}

test "and with any number of them" (marks: List<(u16, Mark)>) {
  var text = "{sample.text}"
  for (at, mark) in marks
      .map(((at, mark)) => (Int(at) % sample.text.size, mark))
      .sorted_by(it => -it.0) {
    if mark != :soft_hyphen or sample.text[at] != '\n' { text = marked(text, at, mark) }
  }

  expect all_read(text) == all_read(sample.text)
}

test "a correction that was saved with a mark in its words is listed as no longer applying" {
  sentence = "Subject to clause \u{200e}2.1, it shall pay."
  var draft = Draft { text: licence(["3.1 {sentence}"]) }
  draft.add(
    Anchor { label: "3.1", sentence, place: 0, is_added: true },
    Reading { subjects: ["3.1"], force: :yields, targets: ["2.1"] },
  )
  expect Contract(draft).stranded == draft.corrections
}
