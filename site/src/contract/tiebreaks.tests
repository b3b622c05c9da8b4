// Checks "the latter" and "the former" in a sentence that settles a conflict.
import ./helpers { said }

test "the latter or the former prevails, which is a reading to check" {
  words = "If clause 1.1 conflicts with clause 2.1, the latter prevails."
  expect said(words) == "2.1 overrides 1.1?"
  expect said(words.replace("latter", "former")) == "1.1 overrides 2.1?"
}

test "the latter and the former read as if the clause were named" {
  (former, latter) = each(
    ("clause 1.1", "clause 2.1"),
    ("clause 2.1", "this clause"),
    ("this clause", "any other provision of this Agreement"),
    ("clauses 2.1 to 2.3", "Section 1 (Services)"),
  )
  (pointer, winner) = each(("the former", former), ("the latter", latter))
  for frame in [
    "If FORMER conflicts with LATTER, WINNER prevails.",
    "In any conflict between FORMER and LATTER, WINNER shall take precedence.",
    "Where FORMER and LATTER are inconsistent, the terms of WINNER will govern.",
    "Unless clause 3 provides otherwise, if FORMER is inconsistent with LATTER, WINNER prevails.",
  ] {
    words = frame.replace("FORMER", former).replace("LATTER", latter)
    meant = said(words.replace("WINNER", winner.replace("any other provision of ", "")))
    expect meant.ends_with("?")
      and (words, said(words.replace("WINNER", pointer))) == (words, meant)
  }
}

test "they may share a word, or be named again, or follow the only clause that's named" {
  expect said("If clauses 1.1 and 2.1 conflict, the latter clause prevails.")
    == "2.1 overrides 1.1?"
  expect said("If clause 1.1 conflicts with clause 2.1, the former prevails over the latter.")
    == "1.1 overrides 2.1?"
  expect said("If clause 1.1 conflicts with clause 2.1, the former prevails over clause 2.")
    == "1.1 overrides 2?"
  expect said("In a conflict with clause 2.1, the latter prevails.") == "3.1 yields to 2.1?"
}

test "they rank nothing where they may be another document" {
  words = each(
    "If clause 1.1 or clause 2.1 conflicts with the Order Form, the latter prevails.",
    "In a conflict between clauses 1.1 and 2.1 and the Order Form, the latter prevails.",
    "If the Order Form conflicts with clause 2.1, the former prevails.",
  )
  expect not said(words).contains("overrides") and not said(words).contains("yields")
}
