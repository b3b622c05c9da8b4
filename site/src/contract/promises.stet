// The README's rules, in terms of readings, clauses' numbers and how clauses are nested. These
// don't go by the helpers that the code uses to rank clauses, so a slip in those can't hide here.
import ../reading/outline { Outline }
import ../rules/chains { Chain, Step }
import ../rules/conflicts
import ../rules/giving_way { as_written }
import ./comparison
import ./contract { Contract, is_subject }
import ./review { Review, Rival }

// Whether the clause has one of these labels, or is part of a clause that has.
spec fn is_under(outline: Outline, labels: [Text], clause: Int) -> Bool {
  any outer, it in outline.clauses { labels.has(it.label) and outline.includes(outer, clause) }
}

// The link says that `own` overrides everything, and makes no exception of `other`.
spec fn claims_all(contract: Contract, link: Int, own: Int, other: Int) -> Bool {
  if not (0 <= link < contract.links.size) { return false }

  reading = contract.links[link].reading
  reading.is_blanket
    and reading.force == :overrides
    and is_subject(contract.outline.clauses, contract.spans, contract.links[link], own)
    and not is_under(contract.outline, reading.exceptions, other)
}

// The link says that a clause overrides everything, and this part of it claims the same against it.
spec fn is_rival_part(contract: Contract, link: Int, part: Int) -> Bool {
  0 <= link < contract.links.size
    and contract.links[link].reading.is_blanket
    and contract.links[link].reading.force == :overrides
    and any whole in 0..part {
      is_subject(contract.outline.clauses, contract.spans, contract.links[link], whole)
        and contract.outline.includes(whole, part)
        and any other in 0..contract.links.size { claims_all(contract, other, part, whole) }
    }
}

// `own` is in one of the link's subjects, but not in a part of it that the link names or excepts,
// or that's its rival.
spec fn is_spoken_for(contract: Contract, link: Int, subject: Int, own: Int) -> Bool {
  0 <= link < contract.links.size
    and is_subject(contract.outline.clauses, contract.spans, contract.links[link], subject)
    and contract.outline.includes(subject, own)
    and every part, it in contract.outline.clauses {
      reading = contract.links[link].reading
      if part > subject and contract.outline.includes(part, own) {
        not reading.targets.has(it.label)
          and not reading.exceptions.has(it.label)
          and not is_rival_part(contract, link, part)
      }
    }
}

// As it's written, a reading ranks every clause that it refers to, and each subclause that it
// doesn't except, against every clause that it speaks for. `keeps_what_it_names` and
// `keeps_the_rest` say which of those steps are kept.
pub proof fn ranks_all_it_names(contract: Contract, link: Int, subject: Int, own: Int, other: Int) {
  require is_spoken_for(contract, link, subject, own) and 0 <= other < contract.outline.clauses.size
  require contract.links[link].reading.is_blanket
    or is_under(contract.outline, contract.links[link].reading.targets, other)
  require not is_under(contract.outline, contract.links[link].reading.exceptions, other)
  require not is_under(contract.outline, contract.links[link].reading.subjects, other)
  claim match contract.links[link].reading.force {
    :overrides =>
      as_written(contract.ranking).supports(Step { wording: link, upper: own, lower: other })
    :yields =>
      as_written(contract.ranking).supports(Step { wording: link, upper: other, lower: own })
    :mentions => true
  }

  prove every part in contract.ranking.wordings[link].rival_parts {
    contract.spans.get(part.clause) == part and is_rival_part(contract, link, part.clause)
  }

  // Taking the two sides apart keeps the search short.
  prove contract.ranking.wordings[link].speaks_for(own)
    and contract.ranking.wordings[link].refers_to(other)
}

// The step's link refers to every other clause, and doesn't name the one that it reaches here, or a
// clause that that's part of.
spec fn is_general(contract: Contract, step: Step) -> Bool {
  contract.links.get(step.wording) is some(link)
    and link.reading.is_blanket
    and not is_under(
      contract.outline,
      link.reading.targets,
      if link.reading.force == :overrides { step.lower } else { step.upper },
    )
}

// A link never gives way for a clause that it names.
pub proof fn keeps_what_it_names(contract: Contract, step: Step) {
  require as_written(contract.ranking).supports(step) and not is_general(contract, step)
  claim contract.ranking.supports(step)
}

// Nor between two clauses that weren't in a circle together.
pub proof fn keeps_the_rest(contract: Contract, step: Step) {
  require as_written(contract.ranking).supports(step)
  require not as_written(contract.ranking).outranks(step.lower, step.upper)
  claim contract.ranking.supports(step)
}

// Otherwise it does give way, unless the two clauses each claim to override everything.
pub proof fn gives_way_in_a_circle(contract: Contract, step: Step) {
  require contract.ranking.supports(step) and is_general(contract, step)
  require as_written(contract.ranking).outranks(step.lower, step.upper)
  claim any other in 0..contract.links.size {
    contract.ranking.wordings[other].ranks(step.lower, step.upper)
      and every link in [step.wording, other] {
        contract.links[link].reading.is_blanket and contract.links[link].reading.force == :overrides
      }
  }
}

// Giving way never hides a circle of links that name their clauses.
pub proof fn lists_named_circles(contract: Contract, circle: Chain) {
  require conflicts.is_circle(as_written(contract.ranking), circle)
  require every step in circle { not is_general(contract, step) }
  claim every step in circle { Review(contract).quotes(step.wording) }
  claim Review(contract).problem_count() > 0

  prove every step in circle { contract.ranking.supports(step) } by {
    keeps_what_it_names(contract, step)
  }

  prove every i, step in circle { conflicts.is_circular(contract.ranking, step.wording) } by {
    conflicts.closes_circle(contract.ranking, circle, [], circle[0].upper, circle[0].upper, i)
  }
}

// Compare says that a link gave way just if it ranks the two as it's written, and no longer does.
pub proof fn tells_what_gave_way(contract: Contract, first: Int, second: Int, link: Int) {
  require 0 <= first < contract.spans.size and 0 <= second < contract.spans.size
  claim comparison.given_way(contract, first, second).has(link)
    == any step in [
      Step { wording: link, upper: first, lower: second },
      Step { wording: link, upper: second, lower: first },
    ] {
      as_written(contract.ranking).supports(step) and not contract.ranking.supports(step)
    }
}

// No step of any chain rests on a mention, goes against its reading's direction, reaches a clause
// that the reading doesn't name, or reaches any part of one that it excepts.
pub proof fn ranks_nothing_else(contract: Contract, step: Step) {
  require contract.ranking.supports(step)
  claim {
    reading = contract.links[step.wording].reading
    own = if reading.force == :overrides { step.upper } else { step.lower }
    other = if reading.force == :overrides { step.lower } else { step.upper }
    reading.force != :mentions
      and is_under(contract.outline, reading.subjects, own)
      and (reading.is_blanket or is_under(contract.outline, reading.targets, other))
      and not is_under(contract.outline, reading.exceptions, other)
  }
}

// `other` may be a part of `own`, but isn't in another clause that the same words speak for.
spec fn claims_over(contract: Contract, link: Int, own: Int, other: Int) -> Bool {
  claims_all(contract, link, own, other)
    and own != other
    and every subject in 0..contract.outline.clauses.size {
      if subject != own and contract.outline.includes(subject, other) {
        not is_subject(contract.outline.clauses, contract.spans, contract.links[link], subject)
      }
    }
}

spec fn are_in_conflict(contract: Contract, first: Int, second: Int) -> Bool {
  first != second
    and contract.ranking.outranks(first, second)
    and contract.ranking.outranks(second, first)
}

// Two clauses that each claim to override everything conflict, and are listed against each other.
pub proof fn lists_rivals(contract: Contract, one: Int, other: Int, first: Int, second: Int) {
  require claims_over(contract, one, first, second) and claims_over(contract, other, second, first)
  claim are_in_conflict(contract, first, second)
  claim any rival in Review(contract).rivals { rival.link == one and rival.against.has(other) }

  conflicts.rivals_conflict(
    contract.ranking,
    one,
    other,
    contract.spans[first],
    contract.spans[second],
  )
}

// The lawyer is never sent to settle a conflict that isn't there.
pub proof fn lists_no_false_rivals(contract: Contract, rival: Rival, other: Int) {
  require Review(contract).rivals.has(rival) and rival.against.has(other)
  claim every link in [rival.link, other] {
    contract.links[link].reading.is_blanket and contract.links[link].reading.force == :overrides
  }

  claim any first in contract.ranking.wordings[rival.link].subjects {
    any second in contract.ranking.wordings[other].subjects {
      are_in_conflict(contract, first.clause, second.clause)
    }
  }

  prove every first in contract.ranking.wordings[rival.link].subjects {
    every second in contract.ranking.wordings[other].subjects {
      (a, b) = (first.clause, second.clause)
      if contract.ranking.wordings[rival.link].ranks(a, b)
          and contract.ranking.wordings[other].ranks(b, a) {
        are_in_conflict(contract, a, b)
      }
    }
  } by {
    if contract.ranking.wordings[rival.link].ranks(first.clause, second.clause)
        and contract.ranking.wordings[other].ranks(second.clause, first.clause) {
      conflicts.rivals_hold(contract.ranking, rival.link, other, first.clause, second.clause)
    }
  }
}

// She's never told that there's nothing to settle while Compare would show a conflict.
pub proof fn hides_no_conflict(
  contract: Contract,
  first: Int,
  second: Int,
  down: Chain,
  up: Chain,
) {
  require first != second and conflicts.fit_in_a_list(down, up)
  require contract.ranking.leads(down, first, second) and contract.ranking.leads(up, second, first)
  claim every step in down { Review(contract).quotes(step.wording) }
  claim Review(contract).problem_count() > 0

  prove every i, step in down { conflicts.is_circular(contract.ranking, step.wording) } by {
    conflicts.closes_circle(contract.ranking, down, up, first, second, i)
  }
}

// Nor while any reading has a number that no clause has.
pub proof fn hides_no_missing_clause(contract: Contract, link: Int, label: Text) {
  require 0 <= link < contract.links.size
  require review.lacks(contract.outline.clauses, contract.links[link].reading, label)
  claim any it in Review(contract).dead_ends { it.link == link and it.missing.has(label) }
  claim Review(contract).problem_count() > 0
}

// Nor while the page is unsure of a reading.
pub proof fn hides_no_doubt(contract: Contract) {
  require Review(contract).is_clear()
  claim Review(contract).problem_count() == 0
  claim every link in contract.links { link.origin != :found or link.reference.doubt is none }
}
