// What the review list has to say of each order by itself.
import ../reading/outline { Clause }
import ../reading/tier_names { TierReading }
import ./contract { Contract }
import ./review { has_twins, shared_label, twins_note }

// A tier's reference to nothing.
pub data Gap { order: Int, tier: Int, missing: List<Text> }

pub data UnsureOrder { order: Int, reason: Text }

// Whether the order's tier names or excepts this number, and no clause has it.
pub spec fn lacks(contract: Contract, order: Int, tier: Int, label: Text) -> Bool {
  0 <= order < contract.orders.size
    and contract.orders[order].reading.tiers.get(tier) is some(it)
    and (it.labels.has(label) or it.exceptions.has(label))
    and every clause in contract.outline.clauses { clause.label != label }
}

// Each missing number is listed with its tier, and no other number is.
pub spec fn are_the_gaps(contract: Contract, gaps: [Gap]) -> Bool {
  is_complete = every order, it in contract.orders {
    every tier in 0..it.reading.tiers.size { has_gaps_of(contract, gaps, order, tier) }
  }

  is_complete and every gap in gaps {
    not gap.missing.is_empty()
      and every label in gap.missing { lacks(contract, gap.order, gap.tier, label) }
  }
}

spec fn has_gaps_of(contract: Contract, gaps: [Gap], order: Int, tier: Int) -> Bool {
  every label: Text {
    if lacks(contract, order, tier, label) {
      any gap in gaps {
        gap.order == order and gap.tier == tier and gap.missing.has(label)
      }
    }
  }
}

pub fn gaps_in(contract: Contract) -> List<Gap> {
  claim are_the_gaps(contract, result)

  var gaps = List<Gap>()
  for order, it in contract.orders {
    for tier, reading in it.reading.tiers {
      missing = missing_from(contract.outline.clauses, reading)
      if not missing.is_empty() { gaps.push(Gap { order, tier, missing }) }
    }
  }

  gaps
}

fn missing_from(clauses: [Clause], tier: TierReading) -> List<Text> {
  claim every label: Text {
    result.has(label)
      == ((tier.labels.has(label) or tier.exceptions.has(label))
        and every clause in clauses { clause.label != label })
  }

  (tier.labels + tier.exceptions).filter(label => not clauses.any(clause => clause.label == label))
}

// Each order that the reader doubted, or that takes one number for two clauses, is listed once,
// until the lawyer gives her own reading. No other is.
pub spec fn are_the_doubts(contract: Contract, unsure: [UnsureOrder]) -> Bool {
  is_complete = every order in 0..contract.orders.size {
    if is_doubted(contract, order) {
      any listed in unsure { listed.order == order }
    }
  }

  is_complete
    and (every listed in unsure { is_doubted(contract, listed.order) })
    and every i in 1..unsure.size { unsure[i - 1].order < unsure[i].order }
}

pub spec fn is_doubted(contract: Contract, order: Int) -> Bool {
  0 <= order < contract.orders.size
    and contract.orders[order].origin == :found
    and (contract.orders[order].passage.doubt is not none
      or any tier in contract.tierings[order].tiers {
        has_twins(contract.outline.clauses, tier.numbered)
          or has_twins(contract.outline.clauses, tier.exceptions)
      })
}

pub fn unsure_in(contract: Contract) -> List<UnsureOrder> {
  claim are_the_doubts(contract, result)

  var unsure = List<UnsureOrder>()
  for order in 0..contract.orders.size {
    if doubt_of(contract, order) is some(reason) { unsure.push(UnsureOrder { order, reason }) }
  }

  unsure
}

fn doubt_of(contract: Contract, order: Int) -> Text? {
  claim (result is not none) == is_doubted(contract, order)

  if contract.orders[order].origin != :found { return none }
  if contract.orders[order].passage.doubt is some(doubt) { return doubt.explanation }

  clauses = contract.outline.clauses
  for tier in contract.tierings[order].tiers {
    shared = shared_label(clauses, tier.numbered) else shared_label(clauses, tier.exceptions)
    if shared is some(label) { return twins_note(label) }
  }

  none
}
