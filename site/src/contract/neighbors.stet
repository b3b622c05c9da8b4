// The links that touch one clause, seen from that clause.
import ../rules/chains { Step }
import ../rules/giving_way { gave_way }
import ../rules/priority { Force }
import ./contract { Contract }

pub type Side = above | below | mentioned | mentioning

// What's at the far end of a link. A reference to a clause stands for its subclauses too.
pub type End = clause(Int) | general | missing(label: Text)

pub data Neighbor { side: Side, end: End, link: Int }

// A clause is drawn above or below the center only if the link ranks it so and hasn't given way,
// and a mention never is.
pub spec fn is_drawn_truly(contract: Contract, center: Int, neighbor: Neighbor) -> Bool {
  if not (0 <= neighbor.link < contract.links.size) { return false }

  wording = contract.ranking.wordings[neighbor.link]
  match (neighbor.side, neighbor.end) {
    (:mentioned | :mentioning, _) => wording.force == :mentions
    (:above, :clause(other)) => wording.ranks(other, center)
      and not contract.ranking.gives_way(Step {
        wording: neighbor.link,
        upper: other,
        lower: center,
      })
    (:below, :clause(other)) => wording.ranks(center, other)
      and not contract.ranking.gives_way(Step {
        wording: neighbor.link,
        upper: center,
        lower: other,
      })
    (:above, _) => wording.puts_below(center)
    (:below, _) => wording.puts_above(center)
  }
}

pub fn of(contract: Contract, center: Int) -> List<Neighbor> {
  claim every neighbor in result { is_drawn_truly(contract, center, neighbor) }

  var found = List<Neighbor>()
  for link, wording in contract.ranking.wordings {
    if wording.speaks_for(center) {
      if gave_way_to_all(contract, link, center) { continue }
      side = side_of(wording.force, is_subject: true)
      found.append(ends_of(contract, link).map(end => Neighbor { side, end, link }))
    } else if wording.refers_to(center) {
      side = side_of(wording.force, is_subject: false)
      subjects = subjects_against(contract, link, center)
      found.append(subjects.map(clause => Neighbor { side, end: :clause(clause), link }))
    }
  }

  // Wording that names a clause says more about it than general wording does, so that comes first.
  found.sorted_by(neighbor => contract.links[neighbor.link].reading.is_blanket)
}

table side_of(force: Force, is_subject: Bool) -> Side {
  :yields    | true  => :above
  :yields    | false => :below
  :overrides | true  => :below
  :overrides | false => :above
  :mentions  | true  => :mentioned
  :mentions  | false => :mentioning
}

fn ends_of(contract: Contract, link: Int) -> List<End> {
  claim every end in result {
    if end is :clause(other) {
      contract.ranking.wordings[link].refers_to(other)
        and not contract.ranking.wordings[link].is_general
    }
  }

  wording = contract.ranking.wordings[link]
  if wording.is_general { return [:general] }

  missing =
    contract.links[link].reading.targets.filter(label => contract.outline.find(label) is none)
  wording.reached_targets().map(span => End.clause(span.clause))
    + missing.map(label => End.missing(label))
}

// The clauses that a link would have ranked against the center, had it not given way.
pub fn spared(contract: Contract, link: Int, center: Int) -> List<Int> {
  contract.spans.map(span => span.clause).filter(it => gave_way(contract.ranking, link, center, it))
}

fn gave_way_to_all(contract: Contract, link: Int, center: Int) -> Bool {
  wording = contract.ranking.wordings[link]
  count = spared(contract, link, center).size
  count > 0
    and count == contract.spans.count(it => {
      wording.ranks(center, it.clause) or wording.ranks(it.clause, center)
    })
}

// A link's subjects. In place of one that gave way to the center, it has any parts that didn't.
fn subjects_against(contract: Contract, link: Int, center: Int) -> List<Int> {
  claim every it in result {
    contract.ranking.wordings[link].speaks_for(it)
      and not gave_way(contract.ranking, link, center, it)
  }

  wording = contract.ranking.wordings[link]
  var found = List<Int>()
  for subject in wording.subjects {
    var clause = subject.clause
    while clause < subject.end {
      if wording.speaks_for(clause) and not gave_way(contract.ranking, link, center, clause) {
        found.push(clause)
        clause = contract.spans[clause].end
      } else {
        clause += 1
      }
    }
  }

  found
}

// Two links may lead to the same clause, which is drawn once.
pub fn one_for_each_end(neighbors: [Neighbor], side: Side) -> List<Neighbor> {
  var row = List<Neighbor>()
  for neighbor in neighbors {
    if neighbor.side == side and not row.any(other => other.end == neighbor.end) {
      row.push(neighbor)
    }
  }

  row
}

// The links on these sides, each once.
pub fn links_on(neighbors: [Neighbor], sides: [Side]) -> List<Int> {
  var links = List<Int>()
  for neighbor in neighbors {
    if sides.has(neighbor.side) and not links.has(neighbor.link) { links.push(neighbor.link) }
  }

  links
}

// The priorities that touch a clause's subclauses, but not the clause as a whole.
pub fn links_within(contract: Contract, center: Int) -> List<Int> {
  span = contract.spans[center]
  var links = List<Int>()
  for link, wording in contract.ranking.wordings {
    if wording.force == :mentions or wording.speaks_for(center) { continue }
    if wording.refers_to(center) and not gave_way_to_all(contract, link, center) { continue }

    if (wording.subjects + wording.targets).any(named => span.has(named.clause)) {
      links.push(link)
    }
  }

  links
}

// The orders that have the clause in one of their tiers.
pub fn orders_with(contract: Contract, center: Int) -> List<Int> {
  claim every order: Int {
    result.has(order) == (contract.tierings.get(order)?.place(center) is not none)
  }

  var orders = List<Int>()
  for order, tiering in contract.tierings {
    if tiering.place(center) is not none { orders.push(order) }
  }

  orders
}

// The clause that most references reach, which is a good place to start.
pub fn busiest(contract: Contract) -> Int? {
  specific = contract.ranking.wordings.filter(wording => not wording.is_general)
  counts = contract.spans.map(span => specific.count(wording => wording.refers_to(span.clause)))
  counts.find(try counts.max())
}
