// Follows one piece of wording to the next, to find which of two clauses prevails.
import ./priority { Wording }
import ./routing { Routes }

// All the wording of a contract that has `clause_count` clauses. With no knots, it ranks them just
// as it's written.
pub data Ranking {
  clause_count: Size,
  wordings: List<Wording>,
  // General wording gives way between any two clauses of a knot.
  knots: List<Knot> = [],
  // For each wording that claims to override everything, those that claim the same against it.
  rivals: List<List<Int>> = [],
}

// Clauses that the wording, as it's written, puts in a circle together.
pub data Knot { members: List<Bool> }

pub fn Knot.has(self, clause: Int) -> Bool { @members.get(clause) == true }

// The wording at this position puts one clause directly above another.
pub data Step { wording: Int, upper: Int, lower: Int }

pub type Chain = List<Step>

// Whether a step that the wording takes as it's written is left out.
pub fn Ranking.gives_way(self, step: Step) -> Bool {
  @knots.any(knot => knot.has(step.upper) and knot.has(step.lower))
    and @wordings.get(step.wording) is some(wording)
    and (wording.refers_generally(step.upper) or wording.refers_generally(step.lower))
    and not @is_answered(step)
}

// Two claims to override everything stay a conflict, so neither gives way to the other.
fn Ranking.is_answered(self, step: Step) -> Bool {
  @rivals.get(step.wording) is some(rivals)
    and rivals.any(rival => @wordings.get(rival) is some(it) and it.ranks(step.lower, step.upper))
}

pub spec fn Ranking.supports(self, step: Step) -> Bool {
  0 <= step.upper < @clause_count
    and 0 <= step.lower < @clause_count
    and 0 <= step.wording < @wordings.size
    and @wordings[step.wording].ranks(step.upper, step.lower)
    and not @gives_way(step)
}

// Whether the steps lead down from one clause to another, each by the contract's own wording.
pub spec fn Ranking.leads(self, steps: [Step], from: Int, to: Int) -> Bool {
  if steps.is_empty() { return from == to }

  steps[0].upper == from
    and steps[steps.size - 1].lower == to
    and (every step in steps { @supports(step) })
    and (every i in 1..steps.size { steps[i - 1].lower == steps[i].upper })
}

// Where the chain that ends at `end` begins.
pub spec fn top_of(steps: [Step], end: Int) -> Int {
  if steps.is_empty() { end } else { steps[0].upper }
}

// No step leads from a clause that has a chain to one that has none.
pub spec fn Ranking.is_closed(self, chains: [Chain?]) -> Bool {
  chains.size == @clause_count and every step: Step {
    if @supports(step) and chains[step.upper] is not none { chains[step.lower] is not none }
  }
}

// Each chain leads to its clause from one of the starts.
pub spec fn Ranking.all_lead(self, chains: [Chain?], starts: [Int]) -> Bool {
  every clause, found in chains {
    if found is some(chain) {
      starts.has(top_of(chain, clause)) and @leads(chain, top_of(chain, clause), clause)
    }
  }
}

// A breadth-first search. A wording is used up once all the clauses that it puts below have chains.
// Unless it gives way, that takes just one use.
type Search { chains: List<Chain?>, queue: List<Int>, is_used: List<Bool> }

spec fn Search.is_sound(self, ranking: Ranking, starts: [Int]) -> Bool {
  @chains.size == ranking.clause_count
    and @is_used.size == ranking.wordings.size
    and ranking.all_lead(@chains, starts)
    and (every start in starts { 0 <= start < @chains.size and @chains[start] is not none })
    and (every clause in @queue { 0 <= clause < @chains.size and @chains[clause] is not none })
    and (every clause, found in @chains { found is none or @queue.has(clause) })
    and every index, wording in ranking.wordings {
      every lower in 0..@chains.size {
        if @is_used[index] and wording.puts_below(lower) { @chains[lower] is not none }
      }
    }
}

// Returns, for each clause, a shortest chain down to it from any of the starts.
pub fn Ranking.descend(self, starts: [Int], edit routes: Routes) -> List<Chain?> {
  proved require routes.are_of(self)
  proved require every start in starts { 0 <= start < @clause_count }
  claim routes.are_of(self)
  claim @is_closed(result) and @all_lead(result, starts)
  claim every start in starts { result[start] is not none }

  var search = Search {
    chains: List.filled_by(@clause_count, clause => if starts.has(clause) {
      some([])
    } else {
      none
    }),
    queue: starts,
    is_used: List.filled(@wordings.size, false),
  }

  var done = 0
  while done < search.queue.size {
    // Each step from a visited clause has been taken, so once every clause in the queue has been
    // visited, no step leads anywhere new.
    invariant every earlier in 0..done {
      every step: Step {
        if @supports(step) and step.upper == search.queue[earlier] { search.queue.has(step.lower) }
      }
    }

    search.visit(self, starts, copy search.queue[done], edit routes)
    done += 1
  }

  search.chains
}

fn Search.visit(edit self, ranking: Ranking, starts: [Int], upper: Int, edit routes: Routes) {
  proved require @is_sound(ranking, starts) and @queue.has(upper) and routes.are_of(ranking)
  claim @is_sound(ranking, starts) and (old @queue).is_prefix_of(@queue) and routes.are_of(ranking)
  claim every step: Step {
    if ranking.supports(step) and step.upper == upper { @queue.has(step.lower) }
  }

  leading = routes.wordings_from(ranking, upper)
  for done, index in leading {
    invariant every step: Step {
      if ranking.supports(step) and step.upper == upper and leading[..done].has(step.wording) {
        @queue.has(step.lower)
      }
    }

    if not @is_used[index] {
      @follow(ranking, starts, index, upper, routes.clauses_below(ranking, index))
    }
  }
}

fn Search.follow(
  edit self,
  ranking: Ranking,
  starts: [Int],
  wording: Int,
  upper: Int,
  lowers: [Int],
) {
  proved require @is_sound(ranking, starts) and @queue.has(upper)
  proved require 0 <= wording < @is_used.size and ranking.wordings[wording].puts_above(upper)
  proved require routing.are_below(ranking, wording, lowers)
  claim @is_sound(ranking, starts) and (old @queue).is_prefix_of(@queue)
  claim every lower in lowers {
    ranking.gives_way(Step { wording, upper, lower }) or @queue.has(lower)
  }

  so_far = copy (@chains[upper] else panic("a clause is queued with its chain"))
  var is_used_up = true
  for done, lower in lowers {
    invariant @is_sound(ranking, starts) and (old @queue).is_prefix_of(@queue)
    invariant every earlier in lowers[..done] {
      @chains[earlier] is not none
        or (not is_used_up and ranking.gives_way(Step { wording, upper, lower: earlier }))
    }

    if @chains[lower] is not none { continue }

    step = Step { wording, upper, lower }
    if ranking.gives_way(step) {
      is_used_up = false
    } else {
      @chains[lower] = so_far + [step]
      @queue.push(lower)
    }
  }

  @is_used[wording] = is_used_up
}

// A search that's closed has missed nothing that a chain leads to.
pub proof fn stays_within(ranking: Ranking, chains: [Chain?], steps: [Step], from: Int, to: Int) {
  require ranking.is_closed(chains) and 0 <= from < chains.size and chains[from] is not none
  require ranking.leads(steps, from, to)
  claim 0 <= to < chains.size and chains[to] is not none
  decreases steps.size

  if steps.size > 0 {
    stays_within(ranking, chains, steps[1..], steps[0].lower, to)
  }
}

// Unlike a Chain, this has no limit to its size, so any two can be joined.
pub spec data Walk { steps: List<Step> }

pub spec fn Ranking.outranks(self, upper: Int, lower: Int) -> Bool {
  any walk: Walk { @leads(walk.steps, upper, lower) }
}

proof fn is_walk(ranking: Ranking, walk: Walk, upper: Int, lower: Int) {
  require ranking.leads(walk.steps, upper, lower)
  claim ranking.outranks(upper, lower)
}

proof fn leads_down(ranking: Ranking, steps: [Step], upper: Int, lower: Int) {
  about ranking.leads(steps, upper, lower)
  claim if ranking.leads(steps, upper, lower) { ranking.outranks(upper, lower) }
}

pub fn Ranking.chain(self, upper: Int, lower: Int) -> Chain? {
  require 0 <= upper < @clause_count and 0 <= lower < @clause_count
  claim if result is some(chain) { @leads(chain, upper, lower) }
  claim (result is not none) == @outranks(upper, lower)

  var routes = Routes()
  chains = @descend([upper], edit routes)
  prove every walk: Walk {
    if @leads(walk.steps, upper, lower) { chains[lower] is not none }
  } by {
    if @leads(walk.steps, upper, lower) { stays_within(self, chains, walk.steps, upper, lower) }
  }

  chains[lower]
}

// Priority carries along a chain.
pub proof fn carries_on(ranking: Ranking, top: Int, middle: Int, end: Int) {
  require ranking.outranks(top, middle) and ranking.outranks(middle, end)
  claim ranking.outranks(top, end)

  prove every first: Walk {
    every second: Walk {
      if ranking.leads(first.steps, top, middle) and ranking.leads(second.steps, middle, end) {
        ranking.outranks(top, end)
      }
    }
  } by {
    if ranking.leads(first.steps, top, middle) and ranking.leads(second.steps, middle, end) {
      is_walk(ranking, Walk { steps: first.steps + second.steps }, top, end)
    }
  }
}

pub type Verdict =
  | unranked
  | first_prevails(Chain)
  | second_prevails(Chain)
  | conflict(for_first: Chain, for_second: Chain)

pub fn Ranking.compare(self, first: Int, second: Int) -> Verdict {
  require 0 <= first < @clause_count and 0 <= second < @clause_count and first != second
  claim match result {
    :unranked => not @outranks(first, second) and not @outranks(second, first)
    :first_prevails(chain) => @leads(chain, first, second) and not @outranks(second, first)
    :second_prevails(chain) => @leads(chain, second, first) and not @outranks(first, second)
    :conflict(down, up) => @leads(down, first, second) and @leads(up, second, first)
  }

  match (@chain(first, second), @chain(second, first)) {
    (none, none) => :unranked
    (some(chain), none) => :first_prevails(chain)
    (none, some(chain)) => :second_prevails(chain)
    (some(down), some(up)) => :conflict(down, up)
  }
}
