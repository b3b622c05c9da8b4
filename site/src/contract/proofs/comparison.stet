// The steps by which `differences` is proved.
part of comparison

// The pairs before (a, b) are all told, and no later one is listed yet.
spec fn is_done_up_to(
  contract: Contract,
  first: Int,
  second: Int,
  found: [Difference],
  a: Int,
  b: Int,
) -> Bool {
  if not (0 <= first < contract.spans.size and 0 <= second < contract.spans.size) { return false }

  (one, other) = (contract.spans[first], contract.spans[second])
  verdict = contract.standing(second, first)
  are_true = every it in found {
    one.has(it.first)
      and other.has(it.second)
      and (it.first < a or (it.first == a and it.second < b))
      and it.standing == contract.standing(it.second, it.first)
  }

  are_true and are_needed(contract.spans, verdict, found) and every x in first..one.end {
    every y in second..other.end {
      if x < a or (x == a and y < b) {
        tells(contract.spans, verdict, found, x, y, contract.standing(y, x))
      }
    }
  }
}

// Only the entries that include a pair say anything about it.
proof fn tells_alike(
  spans: [Span],
  verdict: Standing,
  found: [Difference],
  nearby: [Difference],
  pair: Difference,
) {
  require every it in found {
    if includes(spans, it, pair.first, pair.second) { nearby.has(it) }
  }

  require every it in nearby { found.has(it) }
  claim tells(spans, verdict, found, pair.first, pair.second, pair.standing)
    == tells(spans, verdict, nearby, pair.first, pair.second, pair.standing)
}

// A new entry tells of its own pair, and changes nothing that's told of an earlier one.
proof fn tells_with(spans: [Span], verdict: Standing, found: [Difference], pair: Difference) {
  require includes(spans, pair, pair.first, pair.second)
  require every it in found { it.first != pair.first or it.second != pair.second }
  claim tells(spans, verdict, found + [pair], pair.first, pair.second, pair.standing)
  claim every a in 0..spans.size {
    every b in 0..spans.size {
      every standing: Standing {
        if (a < pair.first or b < pair.second) and tells(spans, verdict, found, a, b, standing) {
          tells(spans, verdict, found + [pair], a, b, standing)
        }
      }
    }
  }
}
