// What a lawyer needs to know about two clauses, besides the verdict on them.
import ../rules/chains { Step }
import ../rules/priority { Span, Wording }
import ../rules/standings { Standing }
import ./contract { Contract }

// Two parts of the clauses being compared, and how the second stands against the first.
pub data Difference { first: Int, second: Int, standing: Standing }

// Whether a difference is about these two clauses, or about ones that they're part of.
fn Difference.covers(self, spans: [Span], first: Int, second: Int) -> Bool {
  spans[@first].has(first) and spans[@second].has(second)
}

// Finds the subclauses that rank differently from the clauses that they're in. A pair is left out
// if the verdict, or else the closest differences that are listed, give it the right standing.
pub fn differences(contract: Contract, first: Int, second: Int) -> List<Difference> {
  (one, other) = (contract.spans[first], contract.spans[second])
  if one.has(second) or other.has(first) { return [] }

  // Each part of the first clause takes a search, so that should be the smaller of the two.
  if one.end - first > other.end - second {
    differences_between(contract, second, first)
  } else {
    differences_between(contract, first, second)
  }
}

fn differences_between(contract: Contract, first: Int, second: Int) -> List<Difference> {
  verdict = standings.standings(contract.ranking, first)[second]
  var found = List<Difference>()
  for a in first..contract.spans[first].end {
    row = standings.standings(contract.ranking, a)
    var nearby = found.filter(it => contract.spans[it.first].has(a))
    for b in second..contract.spans[second].end {
      pair = Difference { first: a, second: b, standing: row[b] }
      if is_implied(contract.spans, verdict, nearby, pair) { continue }
      nearby.push(pair)
      found.push(pair)
    }
  }

  found
}

fn is_implied(spans: [Span], verdict: Standing, found: [Difference], pair: Difference) -> Bool {
  around = found.filter(it => it.covers(spans, pair.first, pair.second))
  if around.is_empty() { return pair.standing == verdict }

  around.all(it => {
    it.standing == pair.standing or around.any(closer => {
      (closer.first, closer.second) != (it.first, it.second)
        and it.covers(spans, closer.first, closer.second)
    })
  })
}

// The links by which one of two clauses mentions the other or excepts it. They rank neither, though
// a reader might expect them to.
pub fn asides(contract: Contract, first: Int, second: Int) -> List<Int> {
  var links = List<Int>()
  for link, wording in contract.ranking.wordings {
    if is_aside(wording, first, second) or is_aside(wording, second, first) { links.push(link) }
  }

  links
}

fn is_aside(wording: Wording, own: Int, other: Int) -> Bool {
  is_mention = wording.force == :mentions and wording.refers_to(other)
  wording.speaks_for(own) and (is_mention or wording.exceptions.any(span => span.has(other)))
}

// Whether other wording ranks this step's two clauses the other way.
pub fn is_contested(contract: Contract, step: Step) -> Bool {
  contract.ranking.chain(step.lower, step.upper) is not none
}

// Explains a step that reaches a clause only because it's part of one that the words are about.
pub fn inclusions(contract: Contract, step: Step) -> List<Text> {
  wording = contract.ranking.wordings[step.wording]
  [step.upper, step.lower].filter_map(clause => {
    named = if wording.speaks_for(clause) { wording.subjects } else { wording.targets }
    if named.any(span => span.clause == clause) { return none }
    whole = try named.first_where(span => span.has(clause))
    "{contract.label(clause)} is included as part of {contract.label(whole.clause)}."
  })
}
