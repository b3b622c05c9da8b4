// Ranks every clause against one, in two searches and not two for each clause.
import ./chains { Ranking, Step, Walk, stays_within }
import ./priority { Wording, opposite }
import ./routing { Routes }

pub type Standing = prevails | yields | conflict | unranked

pub table standing_of(is_above: Bool, is_below: Bool) -> Standing {
  true  | true  => :conflict
  true  | false => :prevails
  false | true  => :yields
  false | false => :unranked
}

// What each standing means. The code goes by the table above, so this checks that too.
pub spec fn standing_against(ranking: Ranking, clause: Int, center: Int) -> Standing {
  opaque
  if ranking.outranks(clause, center) {
    if ranking.outranks(center, clause) { :conflict } else { :prevails }
  } else {
    if ranking.outranks(center, clause) { :yields } else { :unranked }
  }
}

// Says how each clause stands against `center`, which is unranked against itself.
pub fn standings(ranking: Ranking, center: Int) -> List<Standing> {
  require 0 <= center < ranking.clause_count
  claim result.size == ranking.clause_count
  claim result[center] == :unranked
  claim every clause, standing in result {
    if clause != center { standing == standing_against(ranking, clause, center) }
  }

  turned = upside_down(ranking)
  var up = Routes(), down = Routes()
  (is_above, is_below) = (outranked(turned, center, edit up), outranked(ranking, center, edit down))
  prove every clause in 0..ranking.clause_count {
    turned.outranks(center, clause) == ranking.outranks(clause, center)
  } by {
    turns_over(ranking, turned, clause, center)
  }

  List.filled_by(ranking.clause_count, clause => {
    if clause == center { :unranked } else { standing_of(is_above[clause], is_below[clause]) }
  })
}

// Remembers what each clause outranks, so that asking about many pairs takes one search for each.
pub type Reach { routes: Routes = Routes(), below: Map<Int, List<Bool>> = Map() }

pub fn Reach.new() -> Reach { Reach {} }

pub spec fn Reach.is_of(self, ranking: Ranking) -> Bool {
  @routes.are_of(ranking) and every upper, row in @below { are_outranked(ranking, upper, row) }
}

pub fn Reach.is_unranked(edit self, ranking: Ranking, clause: Int, center: Int) -> Bool {
  proved require @is_of(ranking)
  proved require 0 <= clause < ranking.clause_count and 0 <= center < ranking.clause_count
  claim @is_of(ranking) and result == (standing_against(ranking, clause, center) == :unranked)

  not @outranks(ranking, clause, center) and not @outranks(ranking, center, clause)
}

fn Reach.outranks(edit self, ranking: Ranking, upper: Int, lower: Int) -> Bool {
  proved require @is_of(ranking)
  proved require 0 <= upper < ranking.clause_count and 0 <= lower < ranking.clause_count
  claim @is_of(ranking) and result == ranking.outranks(upper, lower)

  if @below.get(upper) is some(known) { return known[lower] }

  row = outranked(ranking, upper, edit @routes)
  @below[upper] = row
  row[lower]
}

spec fn are_outranked(ranking: Ranking, upper: Int, row: [Bool]) -> Bool {
  row.size == ranking.clause_count
    and every lower, is_below in row { is_below == ranking.outranks(upper, lower) }
}

fn outranked(ranking: Ranking, upper: Int, edit routes: Routes) -> List<Bool> {
  proved require 0 <= upper < ranking.clause_count and routes.are_of(ranking)
  claim are_outranked(ranking, upper, result) and routes.are_of(ranking)

  found = ranking.descend([upper], edit routes)
  prove every lower in 0..found.size {
    every walk: Walk {
      if ranking.leads(walk.steps, upper, lower) { found[lower] is not none }
    }
  } by {
    if ranking.leads(walk.steps, upper, lower) {
      stays_within(ranking, found, walk.steps, upper, lower)
    }
  }

  found.map(chain => chain is not none)
}

spec fn turned_step(step: Step) -> Step { Step { ..step, upper: step.lower, lower: step.upper } }

spec fn are_opposite(ranking: Ranking, other: Ranking) -> Bool {
  every step: Step { ranking.supports(step) == other.supports(turned_step(step)) }
}

fn upside_down(ranking: Ranking) -> Ranking {
  claim result.clause_count == ranking.clause_count
  claim are_opposite(ranking, result) and are_opposite(result, ranking)

  wordings = ranking.wordings.map(wording => Wording { ..wording, force: opposite(wording.force) })
  Ranking { ..ranking, wordings }
}

proof fn turns_over(ranking: Ranking, turned: Ranking, upper: Int, lower: Int) {
  require are_opposite(ranking, turned)
  claim if ranking.outranks(upper, lower) { turned.outranks(lower, upper) }

  prove every walk: Walk {
    if ranking.leads(walk.steps, upper, lower) {
      turned.leads(walk.steps.reversed().map(turned_step), lower, upper)
    }
  }
}
