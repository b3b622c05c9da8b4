// What a lawyer needs to know about two clauses, besides the verdict on them.
import ../rules/chains { Step }
import ../rules/priority { Wording }
import ../rules/standings { Standing }
import ./contract { Contract }

// Two parts of the clauses being compared, and how the second stands against the first.
pub data Difference { first: Int, second: Int, standing: Standing }

// Finds the subclauses that rank differently from the clauses that they're in. Those that only
// follow their parent are left out.
pub fn differences(contract: Contract, first: Int, second: Int) -> List<Difference> {
  (one, other) = (contract.spans[first], contract.spans[second])
  var found = List<Difference>()
  if one.has(second) or other.has(first) { return found }

  // Each part of the first clause takes a search, so that should be the smaller of the two.
  if one.end - first > other.end - second { return differences(contract, second, first) }

  rows =
    List.filled_by(one.end - first, offset => standings.standings(contract.ranking, first + offset))
  for a in first..one.end {
    for b in second..other.end {
      standing = rows[a - first][b]
      follows_first = a != first and rows[parent(contract, a) - first][b] == standing
      follows_second = b != second and rows[a - first][parent(contract, b)] == standing
      if (a, b) != (first, second) and not follows_first and not follows_second {
        found.push(Difference { first: a, second: b, standing })
      }
    }
  }

  found
}

fn parent(contract: Contract, clause: Int) -> Int {
  contract.outline.clauses[clause].parent else panic("a subclause has a parent")
}

// The links by which one of two clauses mentions the other or excepts it. They rank neither, though
// a reader might expect them to.
pub fn asides(contract: Contract, first: Int, second: Int) -> List<Int> {
  var links = List<Int>()
  for link, wording in contract.ranking.wordings {
    if is_aside(wording, first, second) or is_aside(wording, second, first) { links.push(link) }
  }

  links
}

fn is_aside(wording: Wording, own: Int, other: Int) -> Bool {
  is_mention = wording.force == :mentions and wording.refers_to(other)
  wording.speaks_for(own) and (is_mention or wording.exceptions.any(span => span.has(other)))
}

// Whether other wording ranks this step's two clauses the other way.
pub fn is_contested(contract: Contract, step: Step) -> Bool {
  contract.ranking.chain(step.lower, step.upper) is not none
}

// Explains a step that reaches a clause only because it's part of one that the words are about.
pub fn inclusions(contract: Contract, step: Step) -> List<Text> {
  wording = contract.ranking.wordings[step.wording]
  [step.upper, step.lower].filter_map(clause => {
    named = if wording.speaks_for(clause) { wording.subjects } else { wording.targets }
    if named.any(span => span.clause == clause) { return none }
    whole = try named.first_where(span => span.has(clause))
    "{contract.label(clause)} is included as part of {contract.label(whole.clause)}."
  })
}
