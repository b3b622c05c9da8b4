// What a lawyer needs to know about two clauses, besides the verdict on them.
import ../rules/chains { Step }
import ../rules/fallback { ranks_against }
import ../rules/giving_way
import ../rules/priority { Span, Wording }
import ../rules/standings { Standing }
import ./contract { Contract }

part proofs/comparison

// Two parts of the clauses being compared, and how the second stands against the first.
pub data Difference { first: Int, second: Int, standing: Standing }

// Whether a difference is about these two clauses, or about ones that they're part of.
fn Difference.covers(self, spans: [Span], first: Int, second: Int) -> Bool {
  spans[@first].has(first) and spans[@second].has(second)
}

// The list is true of the two clauses' parts, and leaves a reader with no wrong idea of any two.
pub spec fn are_differences(
  contract: Contract,
  first: Int,
  second: Int,
  found: [Difference],
) -> Bool {
  if not (0 <= first < contract.spans.size and 0 <= second < contract.spans.size) { return false }

  (one, other) = (contract.spans[first], contract.spans[second])
  verdict = contract.standing(second, first)
  are_true = every it in found {
    one.has(it.first)
      and other.has(it.second)
      and it.standing == contract.standing(it.second, it.first)
  }

  are_true and are_needed(contract.spans, verdict, found) and every a in first..one.end {
    every b in second..other.end {
      tells(contract.spans, verdict, found, a, b, contract.standing(b, a))
    }
  }
}

// A reader takes two clauses to rank as the closest entries that include them do, or if there's
// none, as the verdict says.
spec fn tells(
  spans: [Span],
  verdict: Standing,
  found: [Difference],
  a: Int,
  b: Int,
  standing: Standing,
) -> Bool {
  opaque
  (standing == verdict or any it in found { includes(spans, it, a, b) }) and every it in found {
    if includes(spans, it, a, b) and it.standing != standing {
      any closer in found {
        includes(spans, closer, a, b) and is_wider(spans, it, closer)
      }
    }
  }
}

// Each entry differs from the verdict, or from a wider entry.
spec fn are_needed(spans: [Span], verdict: Standing, found: [Difference]) -> Bool {
  every it in found {
    it.standing != verdict
      or any wider in found { wider.standing != it.standing and is_wider(spans, wider, it) }
  }
}

spec fn includes(spans: [Span], it: Difference, a: Int, b: Int) -> Bool {
  0 <= it.first < spans.size
    and 0 <= it.second < spans.size
    and it.first <= a < spans[it.first].end
    and it.second <= b < spans[it.second].end
}

spec fn is_wider(spans: [Span], it: Difference, other: Difference) -> Bool {
  includes(spans, it, other.first, other.second)
    and (it.first != other.first or it.second != other.second)
}

// Finds the subclauses that rank differently from the clauses that they're in. A pair is left out
// if the verdict, or else the closest differences that are listed, give it the right standing.
pub fn differences(contract: Contract, first: Int, second: Int) -> List<Difference> {
  claim if are_separate(contract, first, second) {
    are_differences(contract, first, second, result)
      or are_differences(contract, second, first, result)
  } else {
    result.is_empty()
  }

  (one, other) = (contract.spans[first], contract.spans[second])
  if one.has(second) or other.has(first) { return [] }

  // Each part of the first clause takes a search, so that should be the smaller of the two.
  if one.end - first > other.end - second {
    differences_between(contract, second, first)
  } else {
    differences_between(contract, first, second)
  }
}

pub spec fn are_separate(contract: Contract, first: Int, second: Int) -> Bool {
  not contract.outline.includes(first, second) and not contract.outline.includes(second, first)
}

fn differences_between(contract: Contract, first: Int, second: Int) -> List<Difference> {
  proved require 0 <= first < contract.spans.size and 0 <= second < contract.spans.size
  proved require contract.spans[first].end <= second or contract.spans[second].end <= first
  claim are_differences(contract, first, second, result)

  verdict = ranks_against(contract.ranking, contract.tierings, first)[second].standing
  var found = List<Difference>()
  for a in first..contract.spans[first].end {
    // Pairs are taken in the contract's order, so each comes after all those that include it.
    invariant is_done_up_to(contract, first, second, found, a, second)

    row = ranks_against(contract.ranking, contract.tierings, a)
    var nearby = found.filter(it => contract.spans[it.first].has(a))
    for b in second..contract.spans[second].end {
      invariant is_done_up_to(contract, first, second, found, a, b)
      invariant every it in found {
        if a < contract.spans[it.first].end { nearby.has(it) }
      }

      pair = Difference { first: a, second: b, standing: row[b].standing }
      proof tells_alike(contract.spans, verdict, found, nearby, pair)
      if is_implied(contract.spans, verdict, nearby, pair) { continue }

      proof tells_with(contract.spans, verdict, found, pair)
      nearby.push(pair)
      found.push(pair)
    }
  }

  found
}

fn is_implied(spans: [Span], verdict: Standing, found: [Difference], pair: Difference) -> Bool {
  proved require every index, span in spans { span.clause == index }
  proved require every it in found { 0 <= it.first < spans.size and 0 <= it.second < spans.size }
  claim result == tells(spans, verdict, found, pair.first, pair.second, pair.standing)

  around = found.filter(it => it.covers(spans, pair.first, pair.second))
  if around.is_empty() { return pair.standing == verdict }

  around.all(it => {
    it.standing == pair.standing or around.any(closer => {
      (closer.first, closer.second) != (it.first, it.second)
        and it.covers(spans, closer.first, closer.second)
    })
  })
}

// The general wording that gave way between two clauses.
pub fn given_way(contract: Contract, first: Int, second: Int) -> List<Int> {
  claim every link: Int {
    result.has(link)
      == (giving_way.is_left_out(contract.ranking, Step {
        wording: link,
        upper: first,
        lower: second,
      })
        or giving_way.is_left_out(contract.ranking, Step {
          wording: link,
          upper: second,
          lower: first,
        }))
  }

  var links = List<Int>()
  for link in 0..contract.links.size {
    invariant every it: Int {
      links.has(it) == (0 <= it < link and giving_way.gave_way(contract.ranking, it, first, second))
    }

    if giving_way.gave_way(contract.ranking, link, first, second) { links.push(link) }
  }

  links
}

// The links by which one of two clauses mentions the other or excepts it. They rank neither, though
// a reader might expect them to.
pub fn asides(contract: Contract, first: Int, second: Int) -> List<Int> {
  claim every link in result {
    not contract.ranking.wordings[link].ranks(first, second)
      and not contract.ranking.wordings[link].ranks(second, first)
  }

  var links = List<Int>()
  for link, wording in contract.ranking.wordings {
    if is_aside(wording, first, second) or is_aside(wording, second, first) { links.push(link) }
  }

  links
}

fn is_aside(wording: Wording, own: Int, other: Int) -> Bool {
  is_mention = wording.force == :mentions and wording.refers_to(other)
  wording.speaks_for(own) and (is_mention or wording.exceptions.any(span => span.has(other)))
}

// Whether other wording ranks this step's two clauses the other way.
pub fn is_contested(contract: Contract, step: Step) -> Bool {
  claim result == contract.ranking.outranks(step.lower, step.upper)

  contract.ranking.chain(step.lower, step.upper) is not none
}

// Explains a step that reaches a clause only because it's part of one that the words are about.
pub fn inclusions(contract: Contract, step: Step) -> List<Text> {
  wording = contract.ranking.wordings[step.wording]
  [step.upper, step.lower].filter_map(clause => {
    named = if wording.speaks_for(clause) { wording.subjects } else { wording.targets }
    if named.any(span => span.clause == clause) { return none }
    whole = try named.first_where(span => span.has(clause))
    "{contract.label(clause)} is included as part of {contract.label(whole.clause)}."
  })
}
