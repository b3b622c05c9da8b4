// The README's rules about a single reading, in terms of clauses' numbers and how they're nested.
// These don't go by spans or by a wording's own methods, so a slip in those can't hide here.
import ../reading/outline { Outline }
import ../rules/chains { Step }
import ./contract { Contract, is_subject }

// Whether the clause has one of these labels, or is part of a clause that has.
spec fn is_under(outline: Outline, labels: [Text], clause: Int) -> Bool {
  any outer, it in outline.clauses { labels.has(it.label) and outline.includes(outer, clause) }
}

// `own` is in one of the link's subjects, but not in a part of it that the link names or excepts.
spec fn is_spoken_for(contract: Contract, link: Int, subject: Int, own: Int) -> Bool {
  0 <= link < contract.links.size
    and is_subject(contract.outline.clauses, contract.spans, contract.links[link], subject)
    and contract.outline.includes(subject, own)
    and every part, it in contract.outline.clauses {
      reading = contract.links[link].reading
      if part > subject and contract.outline.includes(part, own) {
        not reading.targets.has(it.label) and not reading.exceptions.has(it.label)
      }
    }
}

// A reading ranks every clause that it names, and each subclause that it doesn't except, against
// every clause that it speaks for.
pub proof fn ranks_all_it_names(contract: Contract, link: Int, subject: Int, own: Int, other: Int) {
  require is_spoken_for(contract, link, subject, own) and 0 <= other < contract.outline.clauses.size
  require contract.links[link].reading.is_blanket
    or is_under(contract.outline, contract.links[link].reading.targets, other)
  require not is_under(contract.outline, contract.links[link].reading.exceptions, other)
  require not is_under(contract.outline, contract.links[link].reading.subjects, other)
  claim match contract.links[link].reading.force {
    :overrides => contract.ranking.supports(Step { wording: link, upper: own, lower: other })
    :yields => contract.ranking.supports(Step { wording: link, upper: other, lower: own })
    :mentions => true
  }
}

// No step of any chain rests on a mention, goes against its reading's direction, reaches a clause
// that the reading doesn't name, or reaches any part of one that it excepts.
pub proof fn ranks_nothing_else(contract: Contract, step: Step) {
  require contract.ranking.supports(step)
  claim {
    reading = contract.links[step.wording].reading
    own = if reading.force == :overrides { step.upper } else { step.lower }
    other = if reading.force == :overrides { step.lower } else { step.upper }
    reading.force != :mentions
      and is_under(contract.outline, reading.subjects, own)
      and (reading.is_blanket or is_under(contract.outline, reading.targets, other))
      and not is_under(contract.outline, reading.exceptions, other)
  }
}
