// Ranks every clause against one, in two searches and not two for each clause.
import ./chains { Chain, Ranking, Step, stays_within }
import ./priority { Wording, opposite }
import ./routing { Routes }

pub type Standing = prevails | yields | conflict | unranked

pub table standing_of(is_above: Bool, is_below: Bool) -> Standing {
  true  | true  => :conflict
  true  | false => :prevails
  false | true  => :yields
  false | false => :unranked
}

// What each standing means. The code goes by the table above, so this checks that too.
pub spec fn standing_against(ranking: Ranking, clause: Int, center: Int) -> Standing {
  opaque
  if ranking.outranks(clause, center) {
    if ranking.outranks(center, clause) { :conflict } else { :prevails }
  } else {
    if ranking.outranks(center, clause) { :yields } else { :unranked }
  }
}

// Says how each clause stands against `center`, which is unranked against itself.
pub fn standings(ranking: Ranking, center: Int) -> List<Standing> {
  require 0 <= center < ranking.clause_count
  claim result.size == ranking.clause_count
  claim result[center] == :unranked
  claim every clause, standing in result {
    if clause != center { standing == standing_against(ranking, clause, center) }
  }

  turned = upside_down(ranking)
  (is_above, is_below) = (outranked(turned, center), outranked(ranking, center))
  prove every clause in 0..ranking.clause_count {
    turned.outranks(center, clause) == ranking.outranks(clause, center)
  } by {
    turns_over(ranking, turned, clause, center)
  }

  List.filled_by(ranking.clause_count, clause => {
    if clause == center { :unranked } else { standing_of(is_above[clause], is_below[clause]) }
  })
}

fn outranked(ranking: Ranking, upper: Int) -> List<Bool> {
  proved require 0 <= upper < ranking.clause_count
  claim result.size == ranking.clause_count
  claim every lower, is_below in result { is_below == ranking.outranks(upper, lower) }

  var routes = Routes()
  found = ranking.descend([upper], edit routes)
  prove every lower in 0..found.size {
    every steps: Chain {
      if ranking.leads(steps, upper, lower) { found[lower] is not none }
    }
  } by {
    if ranking.leads(steps, upper, lower) { stays_within(ranking, found, steps, upper, lower) }
  }

  found.map(chain => chain is not none)
}

spec fn turned_step(step: Step) -> Step { Step { ..step, upper: step.lower, lower: step.upper } }

spec fn are_opposite(ranking: Ranking, other: Ranking) -> Bool {
  every step: Step { ranking.supports(step) == other.supports(turned_step(step)) }
}

fn upside_down(ranking: Ranking) -> Ranking {
  claim result.clause_count == ranking.clause_count
  claim are_opposite(ranking, result) and are_opposite(result, ranking)

  wordings = ranking.wordings.map(wording => Wording { ..wording, force: opposite(wording.force) })
  Ranking { ..ranking, wordings }
}

proof fn turns_over(ranking: Ranking, turned: Ranking, upper: Int, lower: Int) {
  require are_opposite(ranking, turned)
  claim if ranking.outranks(upper, lower) { turned.outranks(lower, upper) }

  prove every steps: Chain {
    if ranking.leads(steps, upper, lower) {
      turned.leads(steps.reversed().map(turned_step), lower, upper)
    }
  }
}
