// The clauses are 1, 2, 2.1, 2.2, 2.2(a) and 3.
const depths = [0, 0, 1, 1, 2, 0]

fn spans(clauses: [Int]) -> List<Span> { clauses.map(clause => span_of(depths, clause)) }

fn pairs(wording: Wording) -> List<(Int, Int)> {
  var found = List<(Int, Int)>()
  for upper in 0..depths.size {
    for lower in 0..depths.size {
      if wording.ranks(upper, lower) { found.push((upper, lower)) }
    }
  }

  found
}

expect spans([0, 1, 3, 5]).map(span => span.end) == [1, 5, 5, 6]

test "a reference takes in every subclause" {
  wording = Wording { subjects: spans([0]), force: :yields, targets: spans([1]) }
  expect pairs(wording) == [(1, 0), (2, 0), (3, 0), (4, 0)]
}

test "an exception takes its own subclauses out with it" {
  wording = Wording {
    subjects: spans([0]),
    force: :overrides,
    targets: spans([1]),
    exceptions: spans([3]),
  }

  expect pairs(wording) == [(0, 1), (0, 2)]
}

test "a mention ranks nothing" {
  expect pairs(Wording { subjects: spans([0]), force: :mentions, is_general: true }) == []
}

test "general wording reaches everything but its own clause" {
  wording = Wording { subjects: spans([1]), force: :overrides, is_general: true }
  expect pairs(wording) == [(1, 0), (1, 5), (2, 0), (2, 5), (3, 0), (3, 5), (4, 0), (4, 5)]
}

test "a clause can be subject to one of its own subclauses" {
  wording = Wording { subjects: spans([1]), force: :yields, targets: spans([3]) }
  expect pairs(wording) == [(3, 1), (3, 2), (4, 1), (4, 2)]
}

test "a subclause can be subject to the rest of its clause" {
  wording = Wording { subjects: spans([2]), force: :yields, targets: spans([1]) }
  expect pairs(wording) == [(1, 2), (3, 2), (4, 2)]
}
