import ./helpers { flat }

test "each clause is ranked against the center, directly or through a chain" {
  ranking = flat([
    (0, :overrides, 1), (2, :yields, 1), (2, :overrides, 3), (2, :yields, 3), (4, :mentions, 2),
  ])
  expect standings(ranking, 2) == [:prevails, :prevails, :unranked, :conflict, :unranked]
  expect standings(ranking, 0) == [:unranked, :yields, :yields, :yields, :unranked]
}
