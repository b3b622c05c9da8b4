// Checks that a character which can't be seen changes no reading.
import ./licence { check, despite_all }

test "a mark before a number hides no circle, missing clause or exception" {
  check(
    [
      "2.1 Subject to clause 3.1, liability is capped.",
      "3.1 Subject to clause \u{200e}2.1, it shall pay.",
    ],
    ["2.1 xx 3.1"],
    to_settle: 1,
  )
  check(["3.1 Subject to clause \u{200e}2.9, it shall pay."], [], to_settle: 1)
  check(
    ["3.1 {despite_all} (other than clause \u{200e}2.2), it shall pay."],
    ["3.1 >> 2.1", "3.1 ? 2.2"],
  )
}

test "nor does one in a word, or before a clause's own number" {
  mark = each("\u{200e}", "\u{200f}", "\u{202a}", "\u{202c}", "\u{200d}", "\u{2060}", "\u{ad}")
  check(
    [
      "2.1 Liability is capped.\n{mark}2.1A Refunds are capped.",
      "3.1 Not{mark}withstanding clause {mark}2.2, it shall pay.",
      "3.2 Subject to clause 2.1A, interest is due.",
    ],
    ["3.1 >> 2.2", "2.1A >> 3.2"],
  )
}
