import ./helpers { contract_of }

// Describes what's listed under the verdict on clauses 1 and 2.
fn listed(text: Str) -> List<Text> {
  read = contract_of(text)
  second = read.outline.find("2") else panic("no such clause")
  differences(read, 0, second)
    .map(it => "{read.label(it.second)} {it.standing.name} {read.label(it.first)}")
}

test "an exception to a listed difference is listed too, though it agrees with the verdict" {
  expect listed("1. A\n1.1 Despite clause 2 (other than clause 2.1), pay.\n2. B\n2.1 C.\n2.2 D.")
    == ["2 yields 1.1", "2.1 unranked 1.1"]
}

test "so is a priority between parts that were excepted from the verdict" {
  expect listed("""
    1. A
    1.1 B.
    2. Subject to clause 1 (other than clause 1.1), pay.
    2.1 Subject to clause 1.1, stop.
    """)
    == ["2 unranked 1.1", "2.1 yields 1.1"]
}

test "where two listed differences disagree about a pair, that pair is listed" {
  expect listed("""
    1. A
    1.1 Despite clause 2, pay.
    2. B
    2.1 Despite clause 1 (other than clause 1.1), stop.
    """)
    == ["2.1 prevails 1", "2 yields 1.1", "2.1 yields 1.1"]
}

test "parts that only follow their clauses aren't listed" {
  expect listed("1. Despite clause 2, pay.\n1.1 A:\n(a) b.\n2. C\n2.1 D.") == []
  expect listed("1. A\n1.1 Despite clause 2, pay:\n(a) b.\n2. C\n2.1 D.\n2.2 E.")
    == ["2 yields 1.1"]
}
