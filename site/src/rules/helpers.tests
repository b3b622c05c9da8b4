// These are for contracts of five clauses that have no subclauses.
import ./chains { Ranking }
import ./priority { Force, Span, Wording }
import ./tiers { Tier, Tiering }

fn only(clause: Int) -> Span { Span { clause, end: clause + 1 } }

pub fn flat(links: [(Int, Force, Int)]) -> Ranking {
  wordings = links.map(((own, force, other)) => Wording {
    subjects: [only(own)],
    force,
    targets: [only(other)],
  })

  Ranking { clause_count: 5, wordings }
}

pub fn ordered(all: [List<Int>]) -> Tiering {
  Tiering(all.map(clauses => Tier { numbered: clauses.map(clause => only(clause)) }), 5)
}
