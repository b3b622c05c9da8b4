import ../contract/fixtures { scheduled }
import ./helpers { spelled }
import ./outline { Extent }
import ./parser

// Says what the words begin by naming, with a question mark if that's a guess.
fn named(words: Str) -> Text {
  outline = parser.parse(scheduled("Pay."))
  here = Here { outline, clause: 6 }
  sentence = sentences.split(words, Extent { from: 0, to: words.size })[0].plain()
  it = (read(here, sentence, 0, :object) else return "").past_title(here, sentence)
  spelled(it.tier) + if it.doubt is none { "" } else { "?" }
}

test "everything outside the schedules has several names" {
  words = each(
    "the clauses",
    "The Clauses of this Agreement",
    "these clauses",
    "the other clauses",
    "the body of this Agreement",
    "the main body",
    "THE BODY OF THE AGREEMENT",
    "this Agreement",
    "the terms and conditions of this Agreement",
    "this Agreement (excluding the Schedules)",
  )
  expect named(words) == "clauses"
}

test "each kind of schedule is a group of its own" {
  expect named(each("the Schedules", "the other Schedules hereto", "any Schedule")) == "Schedules"
  expect named("the Exhibits, Annexes and Appendices") == "Exhibits, Annexes, Appendices"
}

test "numbers come in lists and ranges, and beside groups" {
  expect named("Schedules 1 to 3") == "Schedule 1, Schedule 2, Schedule 3"
  expect named("clauses 1.1 and 2.2 of this Agreement") == "1.1, 2.2"
  expect named("the provisions of paragraph 2 of Schedule 2") == "Schedule 2 para 2"
  expect named("Schedule 9 and the clauses") == "clauses, Schedule 9"
  expect named("the clauses and Schedule 2 (Data)") == "clauses, Schedule 2"
}

test "an exception is left out" {
  title = each("", " (Data)", " – Data", " to this Agreement")
  expect named("Schedule 2{title} (other than paragraph 2)") == "Schedule 2, -Schedule 2 para 2"
  expect named("the Schedules (except Schedules 1 and 3)") == "Schedules, -Schedule 1, -Schedule 3"
  expect named("the clauses, other than clause 2.2") == "clauses, -2.2"
}

test "a paragraph that a schedule lacks isn't taken for a clause" {
  title = each("", " – Data")
  expect named("Schedule 2{title} (other than paragraphs 2 and 3)")
    == "Schedule 2, -Schedule 2 para 2, -Schedule 2 para 3"
}

test "a schedule's own annexes aren't the contract's" {
  expect named("Schedule 2 and its Annexes") == "Schedule 2"
  expect named("this Agreement and its Annexes") == "clauses, Annexes"
}

test "what's only mentioned isn't named" {
  expect named("Schedule 2, as varied under clause 1 (other than clause 1.1)") == "Schedule 2"
  expect named("Schedule 2, clause 1.1 being ignored") == "Schedule 2"
  words = each(
    "the Order Form",
    "any Order Form signed under clause 1.1",
    "the cap in clause 2.1",
    "the clauses of the Order Form",
    "the clauses in Schedule 2",
    "the Schedules to the Lease",
    "the Schedules listed in clause 1",
    "section 2 of the Act",
    "this Agreement’s Schedules",
    "the Standard Contractual Clauses",
  )
  expect named(words) == ""
}

test "a guess is marked as one" {
  expect named("this Order Form") == "clauses?"
  expect named("clause 2 of the Lease") == "2?"
  expect named("the clauses (other than in respect of fraud under clause 2.2)") == "clauses, -2.2?"
  expect named("the Schedules (other than the Data Schedule)") == "Schedules?"
}
