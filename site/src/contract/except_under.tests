// Checks that "except under" yields, unless it's in what a clause yields to.
import ./fixtures { despite_all }
import ./helpers { check, said }

test "\"except under\" and \"except in accordance with\" yield" {
  check(
    ["3.1 Except {each("under", "in accordance with")} clause 2.3, it shall pay."],
    ["2.3 >> 3.1"],
  )
}

test "each way to say \"except as provided in\" reads as that does" {
  phrase =
    each("except under", "except in accordance with", "save under", "save in accordance with")
  cited = each("clause 2.3", "clauses 2.2 and 2.3", "the Schedules", "this Agreement", "clause 9")
  for frame in [
    "PHRASE, it shall pay.",
    "It shall not assign PHRASE.",
    "It shall pay (PHRASE).",
    "It shall pay under clause 1.1, PHRASE.",
    "It shall not assign this Agreement PHRASE.",
    "Subject to clause 1.1, PHRASE, it shall pay.",
    "Clause 1.1 applies PHRASE.",
    "{despite_all}, PHRASE, it shall pay.",
    "Notwithstanding clause 2 (PHRASE), it shall pay.",
    "Nothing in this Agreement limits liability PHRASE.",
  ] {
    words = frame.replace("PHRASE", "{phrase} {cited}")
    meant = said(frame.replace("PHRASE", "except as provided in {cited}"))
    expect (words, said(words)) == (words, meant)
  }
}

test "but a part of what a clause yields to is still excepted by it" {
  check(
    ["3.1 Subject to clause 2 (except under clause 2.3), it shall pay."],
    ["2.1 >> 3.1", "2.3 ? 3.1"],
  )
}
