import ./helpers { flat }
import ./priority { Force }

test "a chain runs through words that yield and words that override" {
  ranking = flat([(2, :yields, 1), (0, :overrides, 1)])
  chain: Chain = [Step { wording: 1, upper: 0, lower: 1 }, Step { wording: 0, upper: 1, lower: 2 }]
  expect ranking.compare(0, 2) == :first_prevails(chain)
  expect ranking.compare(2, 0) == :second_prevails(chain)
}

test "a mention breaks a chain" {
  expect flat([(0, :overrides, 1), (1, :mentions, 2)]).compare(0, 2) == :unranked
}

test "two clauses that yield to the same one aren't ranked" {
  expect flat([(0, :yields, 2), (1, :yields, 2)]).compare(0, 1) == :unranked
}

test "a circle is a conflict between any two of its clauses" {
  ranking = flat([(0, :yields, 1), (1, :yields, 2), (2, :yields, 0)])
  expect ranking.compare(0, 1) is :conflict(down, up) and down.size == 2 and up.size == 1
}

type Five = Int where 0 <= it < 5

test "a chain is as short as any" (links: List<(Five, Force, Five)>) {
  far = 99
  var distances = List.filled(5, List.filled(5, far))
  for (own, force, other) in links {
    if force == :overrides { distances[own][other] = 1 }
    if force == :yields { distances[other][own] = 1 }
  }

  for via in 0..5 {
    for a in 0..5 {
      for b in 0..5 {
        distances[a][b] = min(distances[a][b], distances[a][via] + distances[via][b])
      }
    }
  }

  ranking = flat(links.map(((own, force, other)) => (Int(own), force, Int(other))))
  for a in 0..5 {
    for b in 0..5 {
      if a != b {
        expect (ranking.chain(a, b)?.size else far) == distances[a][b]
      }
    }
  }
}
