// The steps by which `applied` is proved.
part of giving_way

spec fn are_together(written: Ranking, one: Int, other: Int) -> Bool {
  written.outranks(one, other) and written.outranks(other, one)
}

// The knot has all the clauses that are in a circle with any one of its own, and no others.
spec fn is_knot(written: Ranking, knot: Knot) -> Bool {
  opaque
  every one in 0..written.clause_count {
    every other in 0..written.clause_count {
      if knot.has(one) { knot.has(other) == are_together(written, one, other) }
    }
  }
}

// If the wording is general, each of its steps that's in a circle begins in one of the knots.
spec fn has_knots_of(written: Ranking, knots: [Knot], index: Int) -> Bool {
  every step: Step {
    if step.wording == index
        and written.supports(step)
        and written.wordings[index].is_general
        and written.outranks(step.lower, step.upper) {
      any knot in knots { knot.has(step.upper) }
    }
  }
}

proof fn is_knot_around(written: Ranking, knot: Knot, center: Int) {
  require 0 <= center < written.clause_count
  require every it in 0..written.clause_count { knot.has(it) == are_together(written, it, center) }
  claim is_knot(written, knot)

  prove every one in 0..written.clause_count {
    every other in 0..written.clause_count {
      if knot.has(one) { knot.has(other) == are_together(written, one, other) }
    }
  } by {
    // Two members reach each other by way of the center.
    if knot.has(one) and knot.has(other) {
      chains.carries_on(written, one, center, other)
      chains.carries_on(written, other, center, one)
    }

    // What's in a circle with a member is in one with the center, by way of that member.
    if knot.has(one) and are_together(written, one, other) {
      chains.carries_on(written, other, one, center)
      chains.carries_on(written, center, one, other)
    }
  }
}

proof fn gives_way_as_it_should(written: Ranking, left: Ranking, step: Step) {
  require written == as_written(left) and written.supports(step)
  require every knot in left.knots { is_knot(written, knot) }
  require has_knots_of(written, left.knots, step.wording)
  require left.rivals.get(step.wording) is some(rivals) and every other: Int {
    rivals.has(other)
      == (0 <= other < written.wordings.size
        and are_rivals(written.wordings[step.wording], written.wordings[other]))
  }

  claim left.gives_way(step) == should_give_way(written, step)

  prove written.leads([step], step.upper, step.lower)
}

// Any circle that's left was there as written, so its general wording would have given way.
proof fn leaves_no_general_circle(left: Ranking) {
  require has_given_way(left)
  claim conflicts.has_no_general_circle(left)

  prove every step: Step {
    every walk: Walk {
      if left.leads(walk.steps, step.lower, step.upper) {
        as_written(left).leads(walk.steps, step.lower, step.upper)
      }
    }
  }
}
