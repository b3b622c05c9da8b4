import random
import ./contract { summary }
import ./corrections { Draft }
import ./fixtures { licence }
import ./helpers { check, contract_of }
import ./sample

test "the sample has one conflict, one circle, one dead end, two doubts and a departure" {
  read = contract_of(sample.text)
  review = Review(read)
  said = read.links.map(link => summary(link.reading))
  expect review.rivals.map(rival => said[rival.link])
    == ["4.2 overrides every other clause", "6.4 overrides every other clause"]
  expect review.circles.map(circle => circle.map(step => said[step.wording]))
    == [["7.2 yields to 3.2", "3.3 yields to 7.2", "3.2 yields to 3.3"]]
  expect review.dead_ends.map(it => (said[it.link], it.missing)) == [("5.2 yields to 5.4", ["5.4"])]
  expect review.unsure.map(it => said[it.link]) == ["1.2 mentions 8.1", "7.1 mentions 2.1"]
  expect read.orders.size == 1 and review.unsure_orders == []
  expect review.departures.map(it => said[it.step.wording]) == ["Schedule 1 para 2 overrides 1.1"]
  expect review.problem_count() == 3
}

test "a missing clause is reported from a mention, a list and an exception" {
  review =
    Review(contract_of("1. See clause 7.\n2. Despite clauses 1 and 8 (other than 1.1), pay."))
  expect review.dead_ends
    == [DeadEnd { link: 0, missing: ["7"] }, DeadEnd { link: 1, missing: ["8", "1.1"] }]
}

test "a clause that's subject to itself is a dead end" {
  expect Review(contract_of("1. Subject to clause 1, pay.")).dead_ends
    == [DeadEnd { link: 0, missing: [] }]
}

test "so is one that ranks its own number against \"this clause\"" {
  text = each(
    "1. Clause 1 shall prevail over this provision.",
    "1. Pay:\n(a) the Fees. Clause 1 is subject to this clause.",
  )
  expect Review(contract_of(text)).dead_ends == [DeadEnd { link: 0, missing: [] }]
  expect contract_of("1. Except as set out in this clause, pay.").links == []
}

test "a statute's section isn't missing" {
  expect Review(contract_of("1. Subject to section 9 of the Act, pay.")).problem_count() == 0
}

test "a reference to a number that's used twice is doubtful until it's confirmed" {
  var draft = Draft { text: "1. One.\n1. Again.\n2. Subject to clause 1, pay." }
  expect Review(Contract(draft)).unsure.size == 1
  link = copy Contract(draft).links[0]
  draft.correct(link.anchor, link.reading)
  expect Review(Contract(draft)).unsure == []
}

test "so is one whose subject or exception is such a number, but not words that are only in one" {
  opening = "1. One.\n2. Two.\n2. Despite clause 1, go.\n3. "
  sentence =
    each("Clause 2 is subject to clause 1.", "Despite anything else (other than clause 2), pay.")
  expect Review(contract_of(opening + sentence)).unsure.map(it => it.link) == [1]
}

test "links of three kinds make one circle, and the one that settles a conflict is to be checked" {
  reworded: List<Text> = [
    "1.1 Notwithstanding clause 2.1, it grants a licence.",
    "2.1 Clause 3.1 shall not apply to the cap.",
    "3.1 In the event of a conflict between clause 1.1 and this clause, the latter prevails.",
  ]
  check(reworded, ["1.1 xx 2.1", "2.1 xx 3.1", "1.1 xx 3.1"], to_settle: 1, to_check: 1)

  read = contract_of(licence(reworded))
  review = Review(read)
  expect review.circles.map(circle => circle.size) == [3]
  expect review.unsure.map(it => summary(read.links[it.link].reading)) == ["3.1 overrides 1.1"]
}

// The page works the list out again at every correction. This takes a few seconds, and would take
// minutes if each search for a circle tried every wording against every clause.
test "a long contract with a priority in every clause is reviewed in good time" {
  set_time_limit(60s)
  var rng = random.new(1), text = ""
  for outer in 1..=200 {
    for inner in 1..=14 {
      other = 1 + rng.below(200)
      words = if inner % 2 == 0 {
        "Subject to clause {other}"
      } else {
        "Despite clause {other}.{1 + rng.below(14)}"
      }

      text += "{outer}.{inner} {words}, pay.\n"
    }
  }

  expect Review(contract_of(text)).circles.size > 100
}

// Every pair that the orders rank opposite ways has to be tried, since a link ranks each.
test "a long contract whose orders are all overridden is reviewed in good time" {
  set_time_limit(60s)
  var text = ""
  for outer in 1..=100 {
    for inner in 1..=10 {
      text += "{outer}.{inner} Subject to clause {outer + 1}, pay.\n"
    }
  }

  text += "101.1 The clauses prevail over the Schedules.\n"
  for number in 1..=10 {
    text += "Schedule {number}\n1. This Schedule prevails over the clauses.\n"
    text += "2. This Schedule prevails over clauses 1 to 101.\n"
  }

  read = contract_of(text)
  review = Review(read)
  expect read.orders.size == 11 and review.is_clear() and review.departures.size == 10
}
