// The clauses are 1, 1.1, Schedule 1, its paragraphs 1 and 2, and Schedule 2.
const body = Span { clause: 0, end: 2 }
const first = Span { clause: 2, end: 5 }
const paragraph = Span { clause: 4, end: 5 }
const second = Span { clause: 5, end: 6 }

fn places(tiers: [Tier]) -> List<Int> { Tiering(tiers, 6).places.map(place => place else 9) }

test "a number is closer than general words, and a part's is closer than the whole's" {
  (all, whole, part) =
    (Tier { grouped: [first, second] }, Tier { numbered: [first] }, Tier { numbered: [paragraph] })
  expect places([all, whole, part]) == [9, 9, 1, 1, 2, 0]
  expect places([part, whole, all]) == [9, 9, 1, 1, 0, 2]
}

test "of two tiers that are equally close, the higher has the clause" {
  expect places([Tier {}, Tier { numbered: [body] }, Tier { numbered: [body, second] }])
    == [1, 1, 9, 9, 9, 2]
  expect places([Tier { grouped: [body] }, Tier { grouped: [body] }]) == [0, 0, 9, 9, 9, 9]
}

test "what a tier excepts falls to a looser one, or to none" {
  most = Tier { numbered: [first], exceptions: [paragraph] }
  expect places([most]) == [9, 9, 0, 0, 9, 9]
  expect places([most, Tier { grouped: [first, second] }]) == [9, 9, 0, 0, 1, 1]
}
