import ./helpers { flat, ordered }

test "two orders clash once, however many pairs they rank opposite ways" {
  orders: List<Tiering> = [
    ordered([[0, 1], [2, 3]]),
    ordered([[0], [4]]),
    ordered([[2, 3], [0, 1]]),
  ]
  expect clashes(flat([]), orders) == [Clash { first: 0, second: 2, upper: 0, lower: 2 }]
}

test "they don't clash over a pair that a chain ranks" {
  orders: List<Tiering> = [ordered([[0], [2, 3]]), ordered([[2, 3], [0]])]
  expect clashes(flat([(2, :overrides, 4), (4, :overrides, 0)]), orders).map(it => it.lower) == [3]
  expect clashes(flat([(2, :overrides, 0), (3, :yields, 0)]), orders) == []
}

test "a link departs only by its own words, and is listed once" {
  orders: List<Tiering> = [ordered([[0], [1, 2]]), ordered([[0], [1]])]
  ranking = flat([
    (0, :overrides, 2), (1, :overrides, 2), (2, :mentions, 0), (2, :overrides, 4),
    (4, :overrides, 0), (0, :yields, 1),
  ])
  expect departures(ranking, orders)
    == [Departure { step: Step { wording: 5, upper: 1, lower: 0 }, order: 0 }]
}
