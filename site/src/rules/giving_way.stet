// Has general wording, such as "subject to this Agreement", give way rather than make a circle.
import ./chains { Knot, Ranking, Step, Walk, stays_within }
import ./conflicts { are_rivals, claims_everything, rivals_of }
import ./routing { Routes }
import ./standings

part proofs/giving_way

pub spec fn as_written(ranking: Ranking) -> Ranking {
  Ranking { clause_count: ranking.clause_count, wordings: ranking.wordings }
}

// The step is in a circle, reaches a clause only by general words, and isn't one side of a conflict
// between two claims to override everything.
pub spec fn should_give_way(written: Ranking, step: Step) -> Bool {
  written.outranks(step.lower, step.upper)
    and written.wordings.get(step.wording) is some(wording)
    and (wording.refers_generally(step.upper) or wording.refers_generally(step.lower))
    and every other in written.wordings {
      not (are_rivals(wording, other) and other.ranks(step.lower, step.upper))
    }
}

// The ranking has just the written steps that shouldn't give way.
pub spec fn has_given_way(ranking: Ranking) -> Bool {
  opaque
  every step: Step {
    ranking.supports(step)
      == (as_written(ranking).supports(step) and not should_give_way(as_written(ranking), step))
  }
}

// Returns the ranking that's left of one in which nothing has given way yet.
pub fn applied(written: Ranking) -> Ranking {
  proved require written == as_written(written)
  claim as_written(result) == written and has_given_way(result)
  claim conflicts.has_no_general_circle(result)

  knots = knots_of(written)
  rivals = List.filled_by(written.wordings.size, index => {
    if claims_everything(written.wordings[index]) { rivals_of(written, index) } else { [] }
  })

  left = Ranking { ..written, knots, rivals }
  prove every step: Step {
    if written.supports(step) { left.gives_way(step) == should_give_way(written, step) }
  } by {
    if written.supports(step) { gives_way_as_it_should(written, left, step) }
  }

  // This is why Review needs to look for circles only among the clauses that a link names.
  proof leaves_no_general_circle(left)
  left
}

pub spec fn is_left_out(ranking: Ranking, step: Step) -> Bool {
  ranking.gives_way(step) and ranking.wordings[step.wording].ranks(step.upper, step.lower)
}

// Whether the wording would have ranked these two clauses, either way round, but gave way.
pub fn gave_way(ranking: Ranking, wording: Int, one: Int, other: Int) -> Bool {
  claim result
    == (is_left_out(ranking, Step { wording, upper: one, lower: other })
      or is_left_out(ranking, Step { wording, upper: other, lower: one }))

  [(one, other), (other, one)].any(((upper, lower)) => {
    ranking.gives_way(Step { wording, upper, lower })
      and ranking.wordings[wording].ranks(upper, lower)
  })
}

// Finds each knot that general wording takes part in. That takes one search for each wording, and
// two for each knot.
fn knots_of(written: Ranking) -> List<Knot> {
  claim every knot in result { is_knot(written, knot) }
  claim every index in 0..written.wordings.size { has_knots_of(written, result, index) }

  var knots = List<Knot>(), routes = Routes()
  for index, wording in written.wordings {
    if not wording.is_general or wording.force == :mentions { continue }

    for upper in led_back_to(written, index, edit routes) {
      if not knots.any(knot => knot.has(upper)) { knots.push(knot_around(written, upper)) }
    }
  }

  knots
}

// Returns the wording's upper clauses that any of its lower ones leads back to.
fn led_back_to(written: Ranking, index: Int, edit routes: Routes) -> List<Int> {
  proved require routes.are_of(written) and 0 <= index < written.wordings.size
  claim routes.are_of(written) and every upper in result { 0 <= upper < written.clause_count }
  claim every step: Step {
    if step.wording == index
        and written.supports(step)
        and written.outranks(step.lower, step.upper) {
      result.has(step.upper)
    }
  }

  chains = written.descend(routes.clauses_below(written, index), edit routes)
  prove every step: Step {
    every walk: Walk {
      if written.supports(step)
          and step.wording == index
          and written.leads(walk.steps, step.lower, step.upper) {
        chains[step.upper] is not none
      }
    }
  } by {
    if written.supports(step)
        and step.wording == index
        and written.leads(walk.steps, step.lower, step.upper) {
      stays_within(written, chains, walk.steps, step.lower, step.upper)
    }
  }

  var uppers = List<Int>()
  for upper, chain in chains {
    invariant every earlier in 0..upper {
      if chains[earlier] is not none and written.wordings[index].puts_above(earlier) {
        uppers.has(earlier)
      }
    }

    if chain is not none and written.wordings[index].puts_above(upper) { uppers.push(upper) }
  }

  uppers
}

fn knot_around(written: Ranking, center: Int) -> Knot {
  proved require 0 <= center < written.clause_count
  claim is_knot(written, result) and result.has(center)

  around = standings.standings(written, center)
  knot = Knot {
    members: List.filled_by(around.size, it => it == center or around[it] == :conflict),
  }

  proof is_knot_around(written, knot, center)
  knot
}
