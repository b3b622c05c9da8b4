// The README's rules for orders of precedence, in terms of readings, clauses' numbers and how
// clauses are nested. Like promises.stet, these don't go by the helpers that place a clause.
import ../reading/groups { group_of }
import ../reading/outline { Outline }
import ../reading/tier_names { TierReading }
import ../rules/clashes { Clash }
import ../rules/standings { standing_against }
import ./contract { Contract }
import ./order_review
import ./review { Review }

// The tier names `outer`, by its number or as one of a group, and has `clause` as part of that.
spec fn names(outline: Outline, tier: TierReading, outer: Int, clause: Int) -> Bool {
  outline.includes(outer, clause)
    and (tier.labels.has(outline.clauses[outer].label)
      or (outline.clauses[outer].depth == 0
        and tier.groups.has(group_of(outline.clauses[outer].label))))
    and every excepted, it in outline.clauses {
      not (tier.exceptions.has(it.label) and outline.includes(excepted, clause))
    }
}

// A number is closer than a group, and a part's number is closer than the whole's.
spec fn closeness(outline: Outline, tier: TierReading, outer: Int) -> Int {
  if outline.clauses.get(outer) is some(it) and tier.labels.has(it.label) { outer } else { -1 }
}

spec fn tier_at(contract: Contract, order: Int, tier: Int) -> TierReading? {
  if contract.orders.get(order) is some(it) and it.reading.is_order {
    it.reading.tiers.get(tier)
  } else {
    none
  }
}

// A clause is in a tier only if that names it, or a clause that it's part of, and doesn't except
// it.
pub proof fn places_only_what_is_named(contract: Contract, order: Int, tier: Int, clause: Int) {
  require 0 <= order < contract.orders.size and contract.tierings[order].place(clause) == tier
  claim tier_at(contract, order, tier) is some(it)
    and any outer in 0..contract.outline.clauses.size { names(contract.outline, it, outer, clause) }
}

// A tier has each subclause of what it names, unless that's excepted, or another tier names it more
// closely, or a higher one does so as closely.
pub proof fn places_all_that_is_named(
  contract: Contract,
  order: Int,
  tier: Int,
  reading: TierReading,
  outer: Int,
  clause: Int,
) {
  require tier_at(contract, order, tier) == reading
    and names(contract.outline, reading, outer, clause)
  claim contract.tierings[order].place(clause) is some(place)
    and tier_at(contract, order, place) is some(other)
    and any named in 0..contract.outline.clauses.size {
      (own, its) =
        (closeness(contract.outline, reading, outer), closeness(contract.outline, other, named))
      names(contract.outline, other, named, clause)
        and (its > own or (its == own and place <= tier))
    }
}

// Whatever the orders say, a chain's verdict stands, and so does a conflict between two chains.
pub proof fn keeps_the_links_verdict(contract: Contract, first: Int, second: Int) {
  require contract.ranking.outranks(first, second)
  claim contract.standing(first, second)
    == if contract.ranking.outranks(second, first) { :conflict } else { :prevails }
  claim contract.standing(second, first)
    == if contract.ranking.outranks(second, first) { :conflict } else { :yields }
}

// With no chain, two clauses are ranked just if one order has them in different tiers. So no order
// is a step from, or to, anything else.
pub proof fn ranks_only_by_tiers(contract: Contract, first: Int, second: Int) {
  require not contract.ranking.outranks(first, second)
    and not contract.ranking.outranks(second, first)
  claim (contract.standing(first, second) is :prevails | :conflict) == any it in contract.tierings {
    it.place(first) is some(high) and it.place(second) is some(low) and high < low
  }

  claim (contract.standing(first, second) is :yields | :conflict) == any it in contract.tierings {
    it.place(first) is some(low) and it.place(second) is some(high) and high < low
  }
}

// If Compare and the margin show two clauses in conflict by two orders, Review lists those orders.
pub proof fn hides_no_clash(contract: Contract, one: Int, other: Int, first: Int, second: Int) {
  require 0 <= one < contract.orders.size and 0 <= other < contract.orders.size
  require standing_against(contract.ranking, first, second) == :unranked
  require contract.tierings[one].ranks(first, second)
    and contract.tierings[other].ranks(second, first)
  claim any it in Review(contract).clashes {
    it.first == min(one, other) and it.second == max(one, other)
  }

  claim Review(contract).problem_count() > 0

  clash = if one < other {
    Clash { first: one, second: other, upper: first, lower: second }
  } else {
    Clash { first: other, second: one, upper: second, lower: first }
  }

  prove clashes.is_clash(contract.ranking, contract.tierings, clash)
}

// And she's never sent to settle two orders unless Compare shows a conflict between them.
pub proof fn lists_no_false_clash(contract: Contract, clash: Clash) {
  require Review(contract).clashes.has(clash)
  claim clash.upper != clash.lower and contract.standing(clash.upper, clash.lower) == :conflict
}

// Nor is she told that all is clear while an order has a missing number, or is doubted.
pub proof fn hides_no_gap(contract: Contract, order: Int, tier: Int, label: Text) {
  require order_review.lacks(contract, order, tier, label)
  claim Review(contract).problem_count() > 0
}

pub proof fn hides_no_doubted_order(contract: Contract, order: Int) {
  require Review(contract).is_clear() and 0 <= order < contract.orders.size
  claim contract.orders[order].origin != :found or contract.orders[order].passage.doubt is none
}
