// Remembers where each clause and each wording leads, so that many searches work it out only once.
import ./chains { Ranking, Step }

pub type Routes {
  from_clause: Map<Int, List<Int>> = Map(),
  from_wording: Map<Int, List<Int>> = Map(),
}

pub fn Routes.new() -> Routes { Routes {} }

pub spec fn Routes.are_of(self, ranking: Ranking) -> Bool {
  (every upper, wordings in @from_clause { lead_from(ranking, upper, wordings) })
    and every wording, clauses in @from_wording { are_below(ranking, wording, clauses) }
}

pub spec fn lead_from(ranking: Ranking, upper: Int, wordings: [Int]) -> Bool {
  (every index in wordings {
    0 <= index < ranking.wordings.size and ranking.wordings[index].puts_above(upper)
  })
    and every step: Step {
      if ranking.supports(step) and step.upper == upper { wordings.has(step.wording) }
    }
}

pub spec fn are_below(ranking: Ranking, wording: Int, clauses: [Int]) -> Bool {
  0 <= wording < ranking.wordings.size and every clause: Int {
    clauses.has(clause)
      == (0 <= clause < ranking.clause_count and ranking.wordings[wording].puts_below(clause))
  }
}

pub fn Routes.wordings_from(edit self, ranking: Ranking, upper: Int) -> List<Int> {
  proved require @are_of(ranking)
  claim @are_of(ranking) and lead_from(ranking, upper, result)

  if @from_clause.get(upper) is some(known) { return known }

  is_knotted = ranking.knots.any(knot => knot.has(upper))
  var wordings = List<Int>()
  for index, wording in ranking.wordings {
    invariant every step: Step {
      if ranking.supports(step) and step.upper == upper and step.wording < index {
        wordings.has(step.wording)
      }
    }

    if not wording.puts_above(upper) { continue }

    // Wording that gives way for all that's below would be tried in vain by every search.
    is_idle = is_knotted and @clauses_below(ranking, index)
      .all(lower => { ranking.gives_way(Step { wording: index, upper, lower }) })

    if not is_idle { wordings.push(index) }
  }

  @from_clause[upper] = wordings
  wordings
}

pub fn Routes.clauses_below(edit self, ranking: Ranking, wording: Int) -> List<Int> {
  proved require @are_of(ranking) and 0 <= wording < ranking.wordings.size
  claim @are_of(ranking) and are_below(ranking, wording, result)

  if @from_wording.get(wording) is some(known) { return known }

  var clauses = List<Int>()
  for clause in 0..ranking.clause_count {
    invariant every other: Int {
      clauses.has(other) == (0 <= other < clause and ranking.wordings[wording].puts_below(other))
    }

    if ranking.wordings[wording].puts_below(clause) { clauses.push(clause) }
  }

  @from_wording[wording] = clauses
  clauses
}
