import ./chains { Step }
import ./helpers { flat, ordered }

test "an order ranks only clauses that are in different tiers" {
  expect ranks_against(flat([]), [ordered([[0], [1, 2], [3]])], 1) == [
    Rank { standing: :prevails, is_by_order: true },
    Rank { standing: :unranked },
    Rank { standing: :unranked },
    Rank { standing: :yields, is_by_order: true },
    Rank { standing: :unranked },
  ]
}

test "a chain prevails against an order, and the order is no step in it" {
  (ranking, order) = (flat([(3, :overrides, 1)]), ordered([[0], [1, 2], [3]]))
  expect rule(ranking, [order], 1, 3)
    == :by_chain(3, 1, [Step { wording: 0, upper: 3, lower: 1 }], [0])
  expect rule(ranking, [order], 3, 2) == :by_orders(2, 3, [0])
  expect rule(ranking, [order], 2, 1) == :unranked
}

test "two orders conflict about a pair, unless a chain ranks it" {
  orders: List<Tiering> = [ordered([[0], [1]]), ordered([[1], [0]]), ordered([[0], [4], [1]])]
  expect rule(flat([]), orders, 0, 1) == :orders_conflict([0, 2], [1])
  expect rule(flat([(0, :overrides, 1)]), orders, 0, 1) is :by_chain(0, 1, _, _)
}
