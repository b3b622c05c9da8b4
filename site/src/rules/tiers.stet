// Which tier of an order of precedence each clause belongs to.
import ./priority { Span }

pub data Tier {
  // The clauses that it names by their numbers.
  numbered: List<Span> = [],
  // Those that it names only as a group, such as "the Schedules".
  grouped: List<Span> = [],
  exceptions: List<Span> = [],
}

// A group is less close than any number.
pub const in_a_group = -1

// Says how closely the tier names a clause, if it includes it. Of the clauses that one is part of,
// the closest comes last in the contract, so a number's closeness is its position.
pub fn Tier.closeness(self, clause: Int) -> Int? {
  claim (result is none)
    == ((any span in @exceptions { span.has(clause) })
      or ((every span in @numbered { not span.has(clause) })
        and every span in @grouped { not span.has(clause) }))
  claim if result is some(it) {
    (every span in @numbered { not span.has(clause) or span.clause <= it })
      and ((any span in @numbered { span.has(clause) and span.clause == it })
        or (it == in_a_group and any span in @grouped { span.has(clause) }))
  }

  if @exceptions.any(span => span.has(clause)) { return none }

  var closest = if @grouped.any(span => span.has(clause)) { some(in_a_group) } else { none }
  for span in @numbered {
    if span.has(clause) and (closest is not some(it) or it < span.clause) { closest = span.clause }
  }

  closest
}

// The clause belongs to the tier that names it most closely, and of those, to the highest.
pub spec fn is_place(tiers: [Tier], clause: Int, place: Int?) -> Bool {
  own = place else return every tier in tiers { tier.closeness(clause) is none }
  closeness = tiers.get(own)?.closeness(clause) else return false
  every index, tier in tiers {
    if tier.closeness(clause) is some(other) {
      other < closeness or (other == closeness and own <= index)
    }
  }
}

fn place_among(tiers: [Tier], clause: Int) -> Int? {
  claim is_place(tiers, clause, result)

  var place: Int? = none, closest = in_a_group
  for index, tier in tiers {
    invariant if place is some(it) { tiers[it].closeness(clause) == closest }

    closeness = tier.closeness(clause) else continue
    if place is none or closeness > closest { (place, closest) = (index, closeness) }
  }

  place
}

// An order's tiers, highest first, and the one that each clause belongs to.
pub type Tiering { pub readonly tiers: List<Tier>, pub readonly places: List<Int?> }
  claim every clause, place in @places { is_place(@tiers, clause, place) }

pub fn Tiering.new(take tiers: List<Tier>, clause_count: Size) -> Tiering {
  claim result.tiers == tiers and result.places.size == clause_count

  places = List.filled_by(clause_count, clause => place_among(tiers, clause))
  Tiering { tiers, places }
}

pub fn Tiering.place(self, clause: Int) -> Int? { try @places.get(clause) }

// Whether the order puts `upper` in a higher tier than `lower`.
pub fn Tiering.ranks(self, upper: Int, lower: Int) -> Bool {
  @place(upper) is some(high) and @place(lower) is some(low) and high < low
}
