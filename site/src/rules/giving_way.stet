// Has general wording, such as "subject to this Agreement", give way rather than make a circle.
import ./chains { Knot, Ranking, Step }
import ./conflicts { claims_everything, rivals_of }
import ./routing { Routes }
import ./standings

// Returns the ranking that's left of one in which nothing has given way yet.
pub fn applied(written: Ranking) -> Ranking {
  knots = knots_of(written)
  rivals = List.filled_by(written.wordings.size, index => {
    if claims_everything(written.wordings[index]) { rivals_of(written, index) } else { [] }
  })

  Ranking { ..written, knots, rivals }
}

// Whether the wording would have ranked these two clauses, either way round, but gave way.
pub fn gave_way(ranking: Ranking, wording: Int, one: Int, other: Int) -> Bool {
  [(one, other), (other, one)].any(((upper, lower)) => {
    ranking.gives_way(Step { wording, upper, lower }) and ranking.wordings[wording].ranks(upper, lower)
  })
}

// Finds each knot that general wording takes part in. That takes one search for each wording, and
// two for each knot.
fn knots_of(written: Ranking) -> List<Knot> {
  var knots = List<Knot>(), routes = Routes()
  for index, wording in written.wordings {
    if not wording.is_blanket or wording.force == :mentions { continue }

    for upper, chain in written.descend(routes.clauses_below(written, index), edit routes) {
      if chain is none or not wording.puts_above(upper) { continue }
      if not knots.any(knot => knot.has(upper)) { knots.push(knot_around(written, upper)) }
    }
  }

  knots
}

fn knot_around(written: Ranking, center: Int) -> Knot {
  around = standings.standings(written, center)
  Knot { members: List.filled_by(around.size, it => it == center or around[it] == :conflict) }
}
