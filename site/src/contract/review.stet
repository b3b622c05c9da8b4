// Gathers what a lawyer should look at: priorities that contradict each other, references that lead
// nowhere, readings that the page is unsure of, and departures from an order of precedence.
import ../reading/outline { Clause }
import ../reading/references { Reading }
import ../rules/chains { Chain, Ranking }
import ../rules/clashes { Clash, Departure }
import ../rules/conflicts
import ../rules/priority { Span }
import ./contract { Contract }
import ./order_review { Gap, UnsureOrder }

// A link that claims to override everything, and the others that claim the same against it.
pub data Rival { link: Int, against: List<Int> }

// If no label is missing, the link is one that leads back to its own clause and no other.
pub data DeadEnd { link: Int, missing: List<Text> }

pub data Unsure { link: Int, reason: Text }

pub data Review {
  rivals: List<Rival>,
  circles: List<Chain>,
  dead_ends: List<DeadEnd>,
  unsure: List<Unsure>,
  clashes: List<Clash>,
  gaps: List<Gap>,
  unsure_orders: List<UnsureOrder>,
  departures: List<Departure>,
}

pub fn Review.new(contract: Contract) -> Review {
  claim are_the_rivals(contract.ranking, result.rivals)
  claim every circle in result.circles { conflicts.is_circle(contract.ranking, circle) }
  claim every link in 0..contract.links.size {
    if conflicts.is_circular(contract.ranking, link) { result.quotes(link) }
  }

  claim are_the_dead_ends(contract, result.dead_ends)
  claim are_the_doubts(contract, result.unsure)
  claim clashes.are_the_clashes(contract.ranking, contract.tierings, result.clashes)
  claim order_review.are_the_gaps(contract, result.gaps)
  claim order_review.are_the_doubts(contract, result.unsure_orders)
  claim clashes.are_the_departures(contract.ranking, contract.tierings, result.departures)

  Review {
    rivals: rivals_in(contract),
    circles: conflicts.circles(contract.ranking),
    dead_ends: dead_ends_in(contract),
    unsure: unsure_in(contract),
    clashes: clashes.clashes(contract.ranking, contract.tierings),
    gaps: order_review.gaps_in(contract),
    unsure_orders: order_review.unsure_in(contract),
    departures: clashes.departures(contract.ranking, contract.tierings),
  }
}

// However many rivals there are, they're one thing to settle. A departure may be deliberate, and
// isn't one.
pub fn Review.problem_count(self) -> Int {
  claim (result == 0)
    == (@rivals.is_empty()
      and @circles.is_empty()
      and @dead_ends.is_empty()
      and @clashes.is_empty()
      and @gaps.is_empty())

  min(@rivals.size, 1) + @circles.size + @dead_ends.size + @clashes.size + @gaps.size
}

pub fn Review.doubt_count(self) -> Int { @unsure.size + @unsure_orders.size }

// Whether the lawyer can be told that there's nothing to settle.
pub fn Review.is_clear(self) -> Bool { @problem_count() == 0 and @doubt_count() == 0 }

// Whether the link is quoted in a conflict or a circle.
pub spec fn Review.quotes(self, link: Int) -> Bool {
  (any rival in @rivals { rival.link == link }) or any circle in @circles {
    any step in circle { step.wording == link }
  }
}

fn Review.contradicted(self) -> List<Int> {
  @rivals.map(rival => rival.link) + @circles.flat_map(circle => circle.map(step => step.wording))
}

pub fn Review.contradicts(self, link: Int) -> Bool {
  claim result == @quotes(link)

  @contradicted().has(link)
}

fn Review.problem_links(self) -> List<Int> {
  @contradicted() + @dead_ends.map(dead_end => dead_end.link)
}

pub fn Review.clashing(self) -> List<Int> { @clashes.flat_map(it => [it.first, it.second]) }

// The clauses whose words have something to settle.
pub fn Review.problem_clauses(self, contract: Contract) -> List<Int> {
  orders = @clashing() + @gaps.map(gap => gap.order)
  @problem_links().map(link => contract.links[link].reference.clause)
    + orders.map(order => contract.orders[order].passage.clause)
}

pub fn Review.missing_from(self, link: Int) -> List<Text> {
  @dead_ends.first_where(dead_end => dead_end.link == link)?.missing else []
}

// Each link that has rivals is listed once, with all of them, and no other link is.
pub spec fn are_the_rivals(ranking: Ranking, rivals: [Rival]) -> Bool {
  is_complete = every link in 0..ranking.wordings.size {
    every other in 0..ranking.wordings.size {
      if are_rivals_at(ranking, link, other) {
        any rival in rivals { rival.link == link and rival.against.has(other) }
      }
    }
  }

  is_true = every rival in rivals {
    not rival.against.is_empty()
      and every other in rival.against { are_rivals_at(ranking, rival.link, other) }
  }

  is_complete and is_true and every i in 1..rivals.size { rivals[i - 1].link < rivals[i].link }
}

spec fn are_rivals_at(ranking: Ranking, link: Int, other: Int) -> Bool {
  0 <= link < ranking.wordings.size
    and 0 <= other < ranking.wordings.size
    and conflicts.are_rivals(ranking.wordings[link], ranking.wordings[other])
}

fn rivals_in(contract: Contract) -> List<Rival> {
  claim are_the_rivals(contract.ranking, result)

  var rivals = List<Rival>()
  for link in 0..contract.links.size {
    against = conflicts.rivals_of(contract.ranking, link)
    if not against.is_empty() { rivals.push(Rival { link, against }) }
  }

  rivals
}

fn labels_in(reading: Reading) -> List<Text> {
  reading.subjects + reading.targets + reading.exceptions
}

// Whether the reading has this number in any of its parts, and no clause has it.
pub spec fn lacks(clauses: [Clause], reading: Reading, label: Text) -> Bool {
  (reading.subjects.has(label) or reading.targets.has(label) or reading.exceptions.has(label))
    and every clause in clauses { clause.label != label }
}

fn missing(clauses: [Clause], reading: Reading) -> List<Text> {
  claim every label: Text { result.has(label) == lacks(clauses, reading, label) }

  labels_in(reading).filter(label => not clauses.any(clause => clause.label == label))
}

// Each dead end is listed once, with just the numbers that it lacks, and no other link is.
pub spec fn are_the_dead_ends(contract: Contract, dead_ends: [DeadEnd]) -> Bool {
  is_complete = every link in 0..contract.links.size {
    if is_dead_end(contract, link) {
      any it in dead_ends { it.link == link }
    }
  }

  is_true = every it in dead_ends {
    is_dead_end(contract, it.link) and lists_lacking(contract, it)
  }

  is_complete
    and is_true
    and every i in 1..dead_ends.size { dead_ends[i - 1].link < dead_ends[i].link }
}

spec fn lists_lacking(contract: Contract, dead_end: DeadEnd) -> Bool {
  opaque
  0 <= dead_end.link < contract.links.size and every label: Text {
    dead_end.missing.has(label)
      == lacks(contract.outline.clauses, contract.links[dead_end.link].reading, label)
  }
}

spec fn is_dead_end(contract: Contract, link: Int) -> Bool {
  opaque
  0 <= link < contract.links.size
    and (is_idle(contract, link) or any label: Text {
      lacks(contract.outline.clauses, contract.links[link].reading, label)
    })
}

// The link gives priority to or over particular clauses, and yet it ranks no two.
spec fn is_idle(contract: Contract, link: Int) -> Bool {
  0 <= link < contract.links.size
    and contract.links[link].reading.force != :mentions
    and not contract.links[link].reading.is_blanket
    and every upper in 0..contract.ranking.clause_count {
      every lower in 0..contract.ranking.clause_count {
        not contract.ranking.wordings[link].ranks(upper, lower)
      }
    }
}

fn dead_ends_in(contract: Contract) -> List<DeadEnd> {
  claim are_the_dead_ends(contract, result)

  var dead_ends = List<DeadEnd>()
  for link in 0..contract.links.size {
    if dead_end_at(contract, link) is some(dead_end) { dead_ends.push(dead_end) }
  }

  dead_ends
}

fn dead_end_at(contract: Contract, link: Int) -> DeadEnd? {
  claim (result is not none) == is_dead_end(contract, link)
  claim if result is some(it) { it.link == link and lists_lacking(contract, it) }

  labels = missing(contract.outline.clauses, contract.links[link].reading)
  if labels.is_empty() and not ranks_nothing(contract, link) { return none }
  DeadEnd { link, missing: labels }
}

// Renumbering can leave clause 5 "subject to clause 5".
fn ranks_nothing(contract: Contract, link: Int) -> Bool {
  claim result == is_idle(contract, link)

  wording = contract.ranking.wordings[link]
  wording.force != :mentions
    and not wording.is_general
    and not (contract.spans.any(span => wording.puts_above(span.clause))
      and contract.spans.any(span => wording.puts_below(span.clause)))
}

// Each reading that the reader doubted, or that takes one number for two clauses, is listed until
// the lawyer gives her own, and hers never is.
pub spec fn are_the_doubts(contract: Contract, unsure: [Unsure]) -> Bool {
  is_complete = every link, it in contract.links {
    if it.origin == :found and (it.reference.doubt is not none or is_ambiguous(contract, link)) {
      any listed in unsure { listed.link == link }
    }
  }

  is_complete and every listed in unsure {
    0 <= listed.link < contract.links.size and contract.links[listed.link].origin == :found
  }
}

spec fn is_ambiguous(contract: Contract, link: Int) -> Bool {
  contract.ranking.wordings.get(link) is some(wording)
    and (has_twins(contract.outline.clauses, wording.subjects)
      or has_twins(contract.outline.clauses, wording.targets)
      or has_twins(contract.outline.clauses, wording.exceptions))
}

pub spec fn has_twins(clauses: [Clause], named: [Span]) -> Bool {
  any one in named {
    any other in named {
      0 <= one.clause < other.clause < clauses.size
        and clauses[one.clause].label == clauses[other.clause].label
    }
  }
}

fn unsure_in(contract: Contract) -> List<Unsure> {
  claim are_the_doubts(contract, result)

  var unsure = List<Unsure>()
  for link, it in contract.links {
    if it.origin != :found { continue }
    (clauses, wording) = (contract.outline.clauses, contract.ranking.wordings[link])
    shared = shared_label(clauses, wording.targets)
      else shared_label(clauses, wording.subjects)
      else shared_label(clauses, wording.exceptions)

    if it.reference.doubt is some(doubt) {
      unsure.push(Unsure { link, reason: doubt.explanation })
    } else if shared is some(label) {
      unsure.push(Unsure { link, reason: twins_note(label) })
    }
  }

  unsure
}

pub fn twins_note(label: Str) -> Text {
  "More than one clause is numbered {label}, so this is read as meaning them all."
}

pub fn shared_label(clauses: [Clause], named: [Span]) -> Text? {
  claim (result is not none) == has_twins(clauses, named)

  twin = try named.first_where(one => {
    named.any(
      other => one.clause < other.clause
        and clauses[one.clause].label == clauses[other.clause].label
    )
  })

  clauses[twin.clause].label
}
