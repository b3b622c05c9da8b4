// Checks that plain wording reads as the set phrases that it stands for do.
import ./licence { check }

test "\"the Schedules\" names them all before words of priority" {
  verdicts: List<Text> = ["2.1 >> S1", "2.1 >> S2", "2.1 ? 3.1"]
  check(["3.1 The Schedules are subject to clause 2.1."], verdicts)

  // Any link that settles a conflict is a reading to check.
  check(
    ["3.1 If clause 2.1 conflicts with the Schedules, clause 2.1 prevails."],
    verdicts,
    to_check: 1,
  )
}

test "\"except under\" and \"except in accordance with\" yield" {
  check(
    ["3.1 Except {each("under", "in accordance with")} clause 2.3, it shall pay."],
    ["2.3 >> 3.1"],
  )
}
