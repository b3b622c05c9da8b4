// General wording gives way rather than make a circle.
import ../reading/references { Reading }
import ./contract { Contract }
import ./corrections { Draft }
import ./fixtures {
  all_subject, beginning, despite_all, overridden_cap, subject_to_all, with_order,
}
import ./helpers { check_verdicts, contract_of }
import ./links
import ./memo
import ./review { Review }

fn circles_in(read: Contract) -> List<Text> {
  Review(read).circles.map(circle => memo.circle_title(read, circle))
}

test "clauses that are each subject to the rest are unranked, and still yield to the others" {
  read = contract_of(all_subject)
  check_verdicts(read, [
    "1.1 ? 1.2", "1.1 ? 1.3", "1.2 ? 1.3", "2.1 >> 1.1", "2.1 >> 1.2", "2.1 >> 1.3",
  ])
  expect Review(read).is_clear() and not memo.write(read, Review(read)).contains("CIRCULAR")
}

test "a cap over everything gives way to the clause that overrides it by number" {
  read = contract_of(overridden_cap)
  check_verdicts(read, ["2.2 >> 2.1", "2.2(a) >> 2.1", "2.1 >> 3.1", "2.2 >> 3.1"])
  expect Review(read).is_clear()
}

test "it gives way to a clause that overrides that one in turn" {
  read = contract_of(overridden_cap.replace("3.1 ", "3.1 Notwithstanding clause 2.2, "))
  check_verdicts(read, ["3.1 >> 2.2", "3.1 >> 2.1", "2.1 >> 1.1"])
  expect Review(read).is_clear()
}

test "the links that name a clause still rank within what was a circle" {
  read = contract_of(beginning([
    ("1.1", subject_to_all),
    ("1.2", subject_to_all),
    ("1.3", "Subject to clause 1.1,"),
    ("3.1", "Subject to clause 1.2,"),
  ]))
  check_verdicts(read, [
    "1.1 >> 1.3", "1.2 >> 3.1", "1.1 ? 1.2", "1.1 ? 3.1", "1.2 ? 1.3", "1.3 ? 3.1",
  ])
  check_verdicts(read, ["2.1 >> 1.1", "2.1 >> 1.2", "2.1 >> 1.3", "2.1 >> 3.1"])
  expect Review(read).is_clear()
}

test "general wording never gives way for a clause that it names" {
  naming = each(
    "Subject to clause 1.1 and the other terms of this Agreement,",
    "Subject to the terms of this Agreement, including clause 1.1,",
  )
  read = contract_of(beginning([("1.1", subject_to_all), ("1.2", naming)]))
  check_verdicts(read, ["1.1 >> 1.2"])
  expect Review(read).is_clear()

  circular = contract_of(beginning([("1.1", "Subject to clause 1.2,"), ("1.2", naming)]))
  check_verdicts(circular, ["1.1 xx 1.2"])
  expect circles_in(circular) == ["1.1 over 1.2 over 1.1"]
}

test "nor for that clause's subclauses" {
  naming = "Subject to clause 2 and the other terms of this Agreement,"
  read = contract_of(beginning([("1.1", naming), ("1.2", subject_to_all), ("2.2", subject_to_all)]))
  check_verdicts(read, ["2.2 >> 1.1", "2.2(a) >> 1.1", "1.1 ? 1.2", "1.2 ? 2.2"])
}

test "a circle of names is the one thing left to settle" {
  read = contract_of(beginning([
    ("1.1", "Subject to clause 1.2,"),
    ("1.2", "Subject to clause 1.1,"),
    ("1.3", subject_to_all),
    ("3.1", subject_to_all),
  ]))
  check_verdicts(read, ["1.1 xx 1.2", "1.1 >> 1.3", "1.2 >> 1.3", "1.3 ? 3.1"])
  expect Review(read).problem_count() == 1 and circles_in(read) == ["1.1 over 1.2 over 1.1"]
}

test "a pair that's left unranked falls to the order" {
  read = contract_of(with_order)
  check_verdicts(read, ["1.1 > S1.1"])
  expect Review(read).is_clear()
}

test "or to two orders, which then clash" {
  read = contract_of(
    beginning([("1.1", subject_to_all), ("1.2", subject_to_all)])
      + "\n2. The order of precedence is: (a) clause 1.1; (b) clause 1.2."
      + "\n3. The order of precedence is: (a) clause 1.2; (b) clause 1.1."
  )
  check_verdicts(read, ["1.1 x 1.2"])
  expect Review(read).clashes.size == 1 and Review(read).departures == []
}

test "general wording departs from an order only where it still ranks" {
  order = "\n2. The order of precedence is: (a) clause 2.2; (b) clause 1.1; (c) clause 2.1."
  read = contract_of(overridden_cap + order)
  expect Review(read).departures.map(it => (read.label(it.step.upper), read.label(it.step.lower)))
    == [("2.1", "1.1")]
}

test "two claims to override everything still conflict, and give way to a third clause" {
  read = contract_of(beginning([
    ("2.1", "{despite_all},"),
    ("2.2", "{despite_all},"),
    ("3.1", "Notwithstanding clause 2.1,"),
  ]))
  check_verdicts(read, ["2.1 xx 2.2", "2.1 xx 2.2(a)", "3.1 >> 2.1", "3.1 >> 2.2", "2.2 >> 1.1"])
  expect Review(read).rivals.map(it => it.link) == [0, 1] and Review(read).problem_count() == 1
}

test "general wording that was added, with an exception, gives way too" {
  var draft = Draft { text: beginning([("1.2", subject_to_all)]) }
  outline = copy Contract(draft).outline
  draft.add(links.new_anchor(outline, draft, 1, links.sentences_of(outline, 1)[0]), Reading {
    subjects: ["1.1"],
    force: :yields,
    is_blanket: true,
    exceptions: ["3"],
  })

  check_verdicts(Contract(draft), ["1.1 ? 1.2", "2.1 >> 1.1", "1.1 ? 3.1", "3.1 >> 1.2"])
}
