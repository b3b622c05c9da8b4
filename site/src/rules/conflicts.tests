import ./giving_way
import ./helpers { flat }

fn overriding_all(own: Span, exceptions: List<Span> = []) -> Wording {
  Wording { subjects: [own], force: :overrides, is_general: true, exceptions }
}

const first = Span { clause: 0, end: 2 }
const part_of_first = Span { clause: 1, end: 2 }
const second = Span { clause: 2, end: 3 }

fn wordings_in(found: [Chain]) -> List<List<Int>> {
  found.map(circle => circle.map(step => step.wording))
}

test "two claims to override everything are rivals, and aren't listed again as a circle" {
  ranking = Ranking { clause_count: 4, wordings: [overriding_all(first), overriding_all(second)] }
  expect rivals_of(ranking, 0) == [1] and rivals_of(ranking, 1) == [0]
  expect ranking.compare(0, 2) is :conflict(_, _)
  expect circles(ranking) == []
}

test "an exception settles a rivalry" {
  ranking = Ranking {
    clause_count: 4,
    wordings: [overriding_all(first, exceptions: [second]), overriding_all(second)],
  }

  expect rivals_of(ranking, 0) == [] and circles(ranking) == []
  expect ranking.compare(0, 2) is :second_prevails(_)
}

test "a clause is a rival of its own subclause, unless one excepts the other" {
  (of_whole, of_part) = (each(false, true), each(false, true))
  wordings = with_rival_parts([
    overriding_all(first, exceptions: if of_whole { [part_of_first] } else { [] }),
    overriding_all(part_of_first, exceptions: if of_part { [first] } else { [] }),
  ])
  expect are_rivals(wordings[0], wordings[1]) == (not of_whole and not of_part)
}

test "a clause that overrides general wording makes a circle with it only if that names it" {
  specific = Wording { subjects: [second], force: :overrides, targets: [first] }
  is_named = each(false, true)
  general = Wording { ..overriding_all(first), targets: if is_named { [second] } else { [] } }
  ranking = giving_way.applied(Ranking { clause_count: 4, wordings: [general, specific] })
  expect wordings_in(circles(ranking)) == if is_named { [[1, 0]] } else { [] }
}

test "a circle is listed once, and a second one through the same clause is listed too" {
  ranking = flat([
    (0, :overrides, 1),
    (1, :overrides, 2),
    (2, :overrides, 0),
    (3, :yields, 0),
    (0, :yields, 3),
    (4, :yields, 0),
  ])
  expect wordings_in(circles(ranking)) == [[1, 2, 0], [4, 3]]
}

test "a mention closes no circle" {
  expect circles(flat([(0, :overrides, 1), (1, :mentions, 0)])) == []
}
