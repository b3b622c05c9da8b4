// Ranks clauses by the links, and where those say nothing, by the orders of precedence.
import ./chains { Chain, Ranking }
import ./standings { Standing, standing_against, standing_of }
import ./tiers { Tiering }

pub spec fn is_ordered(orders: [Tiering], upper: Int, lower: Int) -> Bool {
  any order in orders { order.ranks(upper, lower) }
}

// How a clause stands against another in the end. Compare, the margin and Review all answer to
// this.
pub spec fn final_standing(
  ranking: Ranking,
  orders: [Tiering],
  clause: Int,
  center: Int,
) -> Standing {
  opaque
  if standing_against(ranking, clause, center) != :unranked {
    standing_against(ranking, clause, center)
  } else if is_ordered(orders, clause, center) {
    if is_ordered(orders, center, clause) { :conflict } else { :prevails }
  } else {
    if is_ordered(orders, center, clause) { :yields } else { :unranked }
  }
}

pub data Rank { standing: Standing, is_by_order: Bool = false }

// Says how each clause stands against `center`, which is unranked against itself.
pub fn ranks_against(ranking: Ranking, orders: [Tiering], center: Int) -> List<Rank> {
  require 0 <= center < ranking.clause_count
  claim result.size == ranking.clause_count
  claim result[center] == Rank { standing: :unranked }
  claim every clause, rank in result {
    if clause != center {
      rank.standing == final_standing(ranking, orders, clause, center)
        and rank.is_by_order == (rank.standing != standing_against(ranking, clause, center))
    }
  }

  by_links = standings.standings(ranking, center)
  List.filled_by(by_links.size, clause => rank_of(by_links[clause], orders, clause, center))
}

fn rank_of(by_links: Standing, orders: [Tiering], clause: Int, center: Int) -> Rank {
  if by_links != :unranked { return Rank { standing: by_links } }

  standing = standing_of(
    orders.any(order => order.ranks(clause, center)),
    orders.any(order => order.ranks(center, clause)),
  )
  Rank { standing, is_by_order: standing != :unranked }
}

// A verdict on two clauses, and what it rests on. An order is given by its position.
pub type Ruling =
  | unranked
  | by_chain(upper: Int, lower: Int, chain: Chain, against: List<Int>)
  | chains_conflict(for_first: Chain, for_second: Chain)
  | by_orders(upper: Int, lower: Int, orders: List<Int>)
  | orders_conflict(for_first: List<Int>, for_second: List<Int>)

// `found` has each order that puts `upper` above `lower`, and no other.
pub spec fn are_orders_for(orders: [Tiering], upper: Int, lower: Int, found: [Int]) -> Bool {
  every index: Int {
    found.has(index) == (0 <= index < orders.size and orders[index].ranks(upper, lower))
  }
}

fn orders_for(orders: [Tiering], upper: Int, lower: Int) -> List<Int> {
  claim are_orders_for(orders, upper, lower, result)
  claim result.is_empty() == not is_ordered(orders, upper, lower)

  var found = List<Int>()
  for index, order in orders {
    if order.ranks(upper, lower) { found.push(index) }
  }

  found
}

pub fn rule(ranking: Ranking, orders: [Tiering], first: Int, second: Int) -> Ruling {
  require 0 <= first < ranking.clause_count and 0 <= second < ranking.clause_count
  require first != second
  spec standing = final_standing(ranking, orders, first, second)
  spec is_left_open = standing_against(ranking, first, second) == :unranked
  claim match result {
    :unranked => standing == :unranked
    :by_chain(upper, lower, chain, against) => says(standing, first, second, upper, lower)
      and ranking.leads(chain, upper, lower)
      and are_orders_for(orders, lower, upper, against)
    :chains_conflict(down, up) => standing == :conflict
      and ranking.leads(down, first, second)
      and ranking.leads(up, second, first)
    :by_orders(upper, lower, found) => says(standing, first, second, upper, lower)
      and is_left_open
      and are_orders_for(orders, upper, lower, found)
    :orders_conflict(down, up) => standing == :conflict
      and is_left_open
      and are_orders_for(orders, first, second, down)
      and are_orders_for(orders, second, first, up)
  }

  (down, up) = (orders_for(orders, first, second), orders_for(orders, second, first))
  match ranking.compare(first, second) {
    :first_prevails(chain) => :by_chain(first, second, chain, up)
    :second_prevails(chain) => :by_chain(second, first, chain, down)
    :conflict(for_first, for_second) => :chains_conflict(for_first, for_second)
    :unranked => match (down.is_empty(), up.is_empty()) {
      (true, true) => :unranked
      (false, true) => :by_orders(first, second, down)
      (true, false) => :by_orders(second, first, up)
      (false, false) => :orders_conflict(down, up)
    }
  }
}

// Whether `first`'s standing against `second` means that `upper` prevails over `lower`.
spec fn says(standing: Standing, first: Int, second: Int, upper: Int, lower: Int) -> Bool {
  (standing == :prevails and upper == first and lower == second)
    or (standing == :yields and upper == second and lower == first)
}
