// Finds the priorities that contradict each other.
import ./chains { Chain, Ranking, Step, Walk, stays_within, top_of }
import ./giving_way
import ./priority { Span, Wording }
import ./routing { Routes }

pub fn claims_everything(wording: Wording) -> Bool {
  wording.is_general and wording.force == :overrides
}

// Whether `inner`, which `other` speaks for, is part of a clause that the wording speaks for, and
// claims to override that along with everything else.
pub fn rises_against(wording: Wording, other: Wording, inner: Span) -> Bool {
  claims_everything(other) and wording.subjects.any(own => {
    own.clause < inner.clause < own.end and not other.exceptions.any(span => span.has(own.clause))
  })
}

pub spec fn are_rival_parts(wording: Wording, all: [Wording], parts: [Span]) -> Bool {
  every inner: Span {
    parts.has(inner)
      == (claims_everything(wording) and any other in all {
        other.subjects.has(inner) and rises_against(wording, other, inner)
      })
  }
}

fn rival_parts(wording: Wording, all: [Wording]) -> List<Span> {
  claim are_rival_parts(wording, all, result)

  if not claims_everything(wording) { return [] }
  all.flat_map(other => other.subjects.filter(inner => rises_against(wording, other, inner)))
}

// A clause's words speak for its subclauses, which would hide a conflict with one of them.
pub fn with_rival_parts(all: [Wording]) -> List<Wording> {
  claim result.size == all.size
  claim every index, it in result { it == Wording { ..all[index], rival_parts: it.rival_parts } }
  claim every it in result { are_rival_parts(it, result, it.rival_parts) }

  all.map(wording => Wording { ..wording, rival_parts: rival_parts(wording, all) })
}

// Whether each of two wordings claims to override everything, including the other's clause.
pub fn are_rivals(one: Wording, other: Wording) -> Bool {
  claim if result { one.is_general and one.force == :overrides }
  claim if result { other.is_general and other.force == :overrides }
  claim if result {
    any own in one.subjects {
      any its in other.subjects {
        one.ranks(own.clause, its.clause) and other.ranks(its.clause, own.clause)
      }
    }
  }

  claims_everything(one) and claims_everything(other) and one.subjects.any(own => {
    other.subjects.any(its => {
      one.ranks(own.clause, its.clause) and other.ranks(its.clause, own.clause)
    })
  })
}

// Returns the positions of the wordings that are rivals of the one at `index`.
pub fn rivals_of(ranking: Ranking, index: Int) -> List<Int> {
  require 0 <= index < ranking.wordings.size
  claim every other: Int {
    result.has(other)
      == (0 <= other < ranking.wordings.size
        and are_rivals(ranking.wordings[index], ranking.wordings[other]))
  }

  var rivals = List<Int>()
  for other, wording in ranking.wordings {
    if are_rivals(ranking.wordings[index], wording) { rivals.push(other) }
  }

  rivals
}

// The wording speaks for this clause and not for `other`, claims to override everything, and makes
// no exception of `other`.
spec fn claims_over(wording: Wording, own: Span, other: Span) -> Bool {
  wording.is_general
    and wording.force == :overrides
    and wording.subjects.has(own)
    and own.has(own.clause)
    and (every subject in wording.subjects {
      if subject.has(other.clause) {
        subject.clause < other.clause and other.has(other.clause) and wording.rival_parts.has(other)
      }
    })
    and every exception in wording.exceptions { not exception.has(other.clause) }
}

// Two clauses that each claim to override everything are rivals, and each outranks the other, which
// `compare` reports as a conflict.
pub proof fn rivals_conflict(ranking: Ranking, one: Int, other: Int, first: Span, second: Span) {
  require 0 <= one < ranking.wordings.size and 0 <= other < ranking.wordings.size
  require 0 <= first.clause < ranking.clause_count and 0 <= second.clause < ranking.clause_count
  require giving_way.has_given_way(ranking)
  require claims_over(ranking.wordings[one], first, second)
  require claims_over(ranking.wordings[other], second, first)
  claim are_rivals(ranking.wordings[one], ranking.wordings[other])
  claim ranking.outranks(first.clause, second.clause)
  claim ranking.outranks(second.clause, first.clause)

  rivals_hold(ranking, one, other, first.clause, second.clause)
}

// Neither of two rivals gives way to the other.
pub proof fn rivals_hold(ranking: Ranking, one: Int, other: Int, a: Int, b: Int) {
  require 0 <= one < ranking.wordings.size and 0 <= other < ranking.wordings.size
  require 0 <= a < ranking.clause_count and 0 <= b < ranking.clause_count
  require giving_way.has_given_way(ranking)
  require are_rivals(ranking.wordings[one], ranking.wordings[other])
  require ranking.wordings[one].ranks(a, b) and ranking.wordings[other].ranks(b, a)
  claim ranking.outranks(a, b) and ranking.outranks(b, a)

  prove are_rivals(ranking.wordings[other], ranking.wordings[one])
  prove ranking.leads([Step { wording: one, upper: a, lower: b }], a, b)
  prove ranking.leads([Step { wording: other, upper: b, lower: a }], b, a)
}

pub spec fn is_circle(ranking: Ranking, steps: [Step]) -> Bool {
  not steps.is_empty() and ranking.leads(steps, steps[0].upper, steps[0].upper)
}

// Whether this wording puts a clause above one that outranks it.
pub spec fn is_circular(ranking: Ranking, wording: Int) -> Bool {
  any step: Step {
    step.wording == wording and ranking.supports(step) and ranking.outranks(step.lower, step.upper)
  }
}

// No step of a circle rests on general words alone, unless they have a rival.
pub spec fn has_no_general_circle(ranking: Ranking) -> Bool {
  every step: Step {
    if ranking.supports(step) and ranking.outranks(step.lower, step.upper) {
      wording = ranking.wordings[step.wording]
      not (wording.refers_generally(step.upper) or wording.refers_generally(step.lower))
        or any other in ranking.wordings { are_rivals(wording, other) }
    }
  }
}

// When two clauses each outrank the other, every step between them is part of a circle.
pub proof fn closes_circle(ranking: Ranking, down: Chain, up: Chain, top: Int, end: Int, at: Int) {
  require ranking.leads(down, top, end) and ranking.leads(up, end, top) and 0 <= at < down.size
  require fit_in_a_list(down, up)
  claim is_circular(ranking, down[at].wording)

  back = down[at + 1..] + up + down[..at]
  prove ranking.leads(back, down[at].lower, down[at].upper)
}

// This is the language's limit on a list, which is far more than any browser has room for.
pub spec fn fit_in_a_list(one: Chain, other: Chain) -> Bool { one.size + other.size <= 1 << 48 }

// Returns a shortest circle that ends with this wording, between clauses that it names. Where it
// refers to a clause only generally, it gives way rather than make one.
fn circle_through(ranking: Ranking, index: Int, edit routes: Routes) -> Chain? {
  proved require 0 <= index < ranking.wordings.size and routes.are_of(ranking)
  proved require has_no_general_circle(ranking)
  proved require every other in ranking.wordings { not are_rivals(ranking.wordings[index], other) }
  claim routes.are_of(ranking)
  claim if result is some(circle) { is_circle(ranking, circle) and uses(circle, index) }
  claim if result is none { not is_circular(ranking, index) }

  wording = ranking.wordings[index]
  if wording.force == :mentions { return none }

  starts = routes.clauses_below(ranking, index).filter(lower => not wording.refers_generally(lower))
  chains = ranking.descend(starts, edit routes)
  var shortest: Chain? = none
  for upper, found in chains {
    invariant every earlier in 0..upper {
      if shortest is none
          and wording.puts_above(earlier)
          and not wording.refers_generally(earlier) {
        chains[earlier] is none
      }
    }

    chain = found else continue
    if not wording.puts_above(upper) or wording.refers_generally(upper) { continue }
    if shortest is some(circle) and circle.size <= chain.size + 1 { continue }
    shortest = chain + [Step { wording: index, upper, lower: chain[0].upper }]
  }

  prove every step: Step {
    every walk: Walk {
      if ranking.supports(step)
          and step.wording == index
          and starts.has(step.lower)
          and ranking.leads(walk.steps, step.lower, step.upper) {
        chains[step.upper] is not none
      }
    }
  } by {
    if ranking.supports(step)
        and step.wording == index
        and starts.has(step.lower)
        and ranking.leads(walk.steps, step.lower, step.upper) {
      stays_within(ranking, chains, walk.steps, step.lower, step.upper)
    }
  }

  shortest
}

fn uses(steps: [Step], wording: Int) -> Bool { steps.any(step => step.wording == wording) }

// A contract can have more circles than anyone could read, so this returns just enough to show all
// the wording that takes part in one. Rivals are shown as rivals, and get no circle of their own.
pub fn circles(ranking: Ranking) -> List<Chain> {
  proved require has_no_general_circle(ranking)
  claim every circle in result { is_circle(ranking, circle) }
  claim every index in 0..ranking.wordings.size { is_shown(ranking, result, index) }

  var found = List<Chain>(), routes = Routes()
  for index, wording in ranking.wordings {
    if ranking.wordings.any(other => are_rivals(wording, other)) { continue }
    if found.any(circle => uses(circle, index)) { continue }
    if circle_through(ranking, index, edit routes) is some(circle) { found.push(circle) }
  }

  found
}

pub spec fn is_shown(ranking: Ranking, found: [Chain], index: Int) -> Bool {
  not is_circular(ranking, index)
    or (any circle in found { uses(circle, index) })
    or any other in ranking.wordings { are_rivals(ranking.wordings[index], other) }
}
