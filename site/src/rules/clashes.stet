// Finds the orders of precedence that contradict each other, and the links that depart from one.
import ./chains { Ranking, Step }
import ./priority { Wording }
import ./standings { Reach, standing_against }
import ./tiers { Tiering }

// Two orders, and two clauses that no chain ranks. The first order puts `upper` above `lower`, and
// the second does the opposite.
pub data Clash { first: Int, second: Int, upper: Int, lower: Int }

pub spec fn is_clash(ranking: Ranking, orders: [Tiering], it: Clash) -> Bool {
  0 <= it.first < it.second < orders.size
    and disagree(ranking, orders[it.first], orders[it.second], it.upper, it.lower)
}

spec fn disagree(ranking: Ranking, one: Tiering, other: Tiering, upper: Int, lower: Int) -> Bool {
  0 <= upper < ranking.clause_count
    and 0 <= lower < ranking.clause_count
    and one.ranks(upper, lower)
    and other.ranks(lower, upper)
    and standing_against(ranking, lower, upper) == :unranked
}

// Any two orders that clash are listed just once, however many clauses they clash over.
pub spec fn are_the_clashes(ranking: Ranking, orders: [Tiering], found: [Clash]) -> Bool {
  are_clashes_before(ranking, orders, found, orders.size, 0)
}

// The same, for the pairs of orders that come before (first, second).
spec fn are_clashes_before(
  ranking: Ranking,
  orders: [Tiering],
  found: [Clash],
  first: Int,
  second: Int,
) -> Bool {
  is_complete = every it: Clash {
    if is_clash(ranking, orders, it) and is_before(it, first, second) {
      any listed in found { listed.first == it.first and listed.second == it.second }
    }
  }

  is_complete
    and (every it in found {
      is_clash(ranking, orders, it) and is_before(it, first, second)
    })
    and every i in 1..found.size { is_before(found[i - 1], found[i].first, found[i].second) }
}

spec fn is_before(it: Clash, first: Int, second: Int) -> Bool {
  it.first < first or (it.first == first and it.second < second)
}

pub fn clashes(ranking: Ranking, orders: [Tiering]) -> List<Clash> {
  claim are_the_clashes(ranking, orders, result)

  var found = List<Clash>(), reach = Reach()
  for first, one in orders {
    invariant are_clashes_before(ranking, orders, found, first, 0)

    for second in first + 1..orders.size {
      invariant are_clashes_before(ranking, orders, found, first, second)

      (upper, lower) = disagreement(ranking, one, orders[second], edit reach) else continue
      found.push(Clash { first, second, upper, lower })
    }
  }

  found
}

fn disagreement(ranking: Ranking, one: Tiering, other: Tiering, edit reach: Reach) -> (Int, Int)? {
  proved require reach.is_of(ranking)
  claim reach.is_of(ranking)
  claim match result {
    some((upper, lower)) => disagree(ranking, one, other, upper, lower)
    none => every upper in 0..ranking.clause_count {
      every lower in 0..ranking.clause_count { not disagree(ranking, one, other, upper, lower) }
    }
  }

  // Most orders agree, which shows without trying every two clauses.
  kinds = one_of_each_kind(ranking.clause_count, one, other)
  for upper in 0..ranking.clause_count {
    if not kinds.any(lower => one.ranks(upper, lower) and other.ranks(lower, upper)) { continue }

    for lower in 0..ranking.clause_count {
      if not one.ranks(upper, lower) or not other.ranks(lower, upper) { continue }
      if reach.is_unranked(ranking, lower, upper) { return (upper, lower) }
    }
  }

  none
}

// Two clauses are of a kind if they share a tier in each order.
fn one_of_each_kind(clause_count: Size, one: Tiering, other: Tiering) -> List<Int> {
  claim every clause in 0..clause_count {
    any it in result {
      one.place(it) == one.place(clause) and other.place(it) == other.place(clause)
    }
  }

  var kinds = List<Int>()
  for clause in 0..clause_count {
    if not kinds.any(
      it => one.place(it) == one.place(clause) and other.place(it) == other.place(clause)
    ) {
      kinds.push(clause)
    }
  }

  kinds
}

// A link's own step, which puts a clause above one that this order has in a higher tier.
pub data Departure { step: Step, order: Int }

pub spec fn is_departure(ranking: Ranking, orders: [Tiering], it: Departure) -> Bool {
  ranking.supports(it.step)
    and 0 <= it.order < orders.size
    and orders[it.order].ranks(it.step.lower, it.step.upper)
}

// Each link that departs from any order is listed just once, and no other is.
pub spec fn are_the_departures(ranking: Ranking, orders: [Tiering], found: [Departure]) -> Bool {
  is_complete = every it: Departure {
    if is_departure(ranking, orders, it) {
      any listed in found { listed.step.wording == it.step.wording }
    }
  }

  is_complete
    and (every it in found { is_departure(ranking, orders, it) })
    and every i in 1..found.size { found[i - 1].step.wording < found[i].step.wording }
}

pub fn departures(ranking: Ranking, orders: [Tiering]) -> List<Departure> {
  claim are_the_departures(ranking, orders, result)

  var found = List<Departure>()
  if orders.is_empty() { return found }

  for wording in 0..ranking.wordings.size {
    invariant every it: Departure {
      if is_departure(ranking, orders, it) and it.step.wording < wording {
        any listed in found { listed.step.wording == it.step.wording }
      }
    }

    if departure_of(ranking, orders, wording) is some(it) { found.push(it) }
  }

  found
}

fn departure_of(ranking: Ranking, orders: [Tiering], wording: Int) -> Departure? {
  require 0 <= wording < ranking.wordings.size
  claim match result {
    some(it) => it.step.wording == wording and is_departure(ranking, orders, it)
    none => every it: Departure {
      it.step.wording != wording or not is_departure(ranking, orders, it)
    }
  }

  (uppers, lowers) = sides_of(ranking.wordings[wording], ranking.clause_count)
  for order, tiering in orders {
    if step_against(ranking, wording, tiering, uppers, lowers) is some(step) {
      return Departure { step, order }
    }
  }

  none
}

// Finds a step of this wording, from one of `uppers` to one of `lowers`, that goes against the
// order.
fn step_against(
  ranking: Ranking,
  wording: Int,
  order: Tiering,
  uppers: [Int],
  lowers: [Int],
) -> Step? {
  claim match result {
    some(it) => it.wording == wording
      and uppers.has(it.upper)
      and lowers.has(it.lower)
      and goes_against(ranking, order, it)
    none => every upper in uppers {
      every lower in lowers {
        not goes_against(ranking, order, Step { wording, upper, lower })
      }
    }
  }

  // If any of the lower clauses is in a higher tier than an upper one, the highest of them is.
  top = try highest(order, lowers)
  for upper in uppers {
    if not order.ranks(top, upper) { continue }
    if not ranking.gives_way(Step { wording, upper, lower: top }) {
      return Step { wording, upper, lower: top }
    }

    for lower in lowers {
      step = Step { wording, upper, lower }
      if goes_against(ranking, order, step) { return step }
    }
  }

  none
}

fn goes_against(ranking: Ranking, order: Tiering, step: Step) -> Bool {
  order.ranks(step.lower, step.upper) and not ranking.gives_way(step)
}

fn sides_of(wording: Wording, clause_count: Size) -> (List<Int>, List<Int>) {
  claim every it: Int {
    result.0.has(it) == (0 <= it < clause_count and wording.puts_above(it))
  }

  claim every it: Int {
    result.1.has(it) == (0 <= it < clause_count and wording.puts_below(it))
  }

  var uppers = List<Int>(), lowers = List<Int>()
  for clause in 0..clause_count {
    if wording.puts_above(clause) { uppers.push(clause) }
    if wording.puts_below(clause) { lowers.push(clause) }
  }

  (uppers, lowers)
}

fn highest(order: Tiering, clauses: [Int]) -> Int? {
  claim match result {
    some(top) => clauses.has(top)
      and order.place(top) is not none
      and every it in clauses { not order.ranks(it, top) }
    none => every it in clauses { order.place(it) is none }
  }

  var top: Int? = none
  for clause in clauses {
    if order.place(clause) is none { continue }
    if top is not some(it) or order.ranks(clause, it) { top = clause }
  }

  top
}
