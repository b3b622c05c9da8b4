// Checks which clause words of priority speak for.
import ./fixtures { ending_in }
import ./helpers { Pick, contract_of, picked, said }
import ./review { Review }

const lead_ups: List<Text> = [
  "The duties under", "The limits in", "Fees due despite", "It agrees that", "Nothing in",
  "Subject to clause 2.3, the rights in", "Pay under clause 2.3 or",
]

// How a clause is cited, and its label.
const cited: List<(Text, Text)> = [
  ("clause 1.1", "1.1"), ("Section 1 (Services)", "1"), ("1.1", "1.1"), ("clause 1.1 above", "1.1"),
  ("clause 3.1", "3.1"), ("this clause 3", "3"), ("clauses 1.1 and 3.1", "1.1"),
]

const linking_verbs: List<Text> = ["is", "are", "shall be", "are expressly"]

const priorities: List<Text> = ["subject to", "limited by", "notwithstanding", "not subject to"]

test "a number before \"is subject to\" is the subject, or else the reading is one to check" (
  lead_up: Pick,
  number: Pick,
  verb: Pick,
  priority: Pick,
) {
  (citation, label) = cited[number % cited.size]
  words = [
    picked(lead_ups, lead_up),
    citation,
    picked(linking_verbs, verb),
    picked(priorities, priority),
  ]
  read = contract_of(ending_in("{words.join(" ")} clause 2.1."))
  link = read.links.size - 1
  reading = read.links[link].reading

  // After "clause 2.3 or", the number is in a list with a clause that isn't the subject.
  is_guess = not reading.subjects.has(label)
    or picked(lead_ups, lead_up).ends_with(" or")
    or (picked(lead_ups, lead_up) == "Nothing in"
      and picked(priorities, priority) != "notwithstanding")
    or picked(priorities, priority) == "not subject to"
  expect reading.force != :mentions and reading.targets == ["2.1"]
  expect Review(read).unsure.any(it => it.link == link) == is_guess
}

test "an adverb doesn't part a clause from its verb" {
  expect said("Clause 1.1 shall at all times be subject to clause 2.1.") == "1.1 yields to 2.1"
  expect said("Clause 1.1 prevails over clause 2.2 but is subject to clause 2.1.")
    == "1.1 overrides 2.2; 3.1 yields to 2.1?"
}
