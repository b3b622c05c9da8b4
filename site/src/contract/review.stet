// Gathers what a lawyer should look at: priorities that contradict each other, references that lead
// nowhere, and readings that the page is unsure of.
import ../reading/outline { Clause }
import ../reading/references { Reading }
import ../rules/chains { Chain }
import ../rules/conflicts
import ./contract { Contract }

// A link that claims to override everything, and the others that claim the same against it.
pub data Rival { link: Int, against: List<Int> }

// If no label is missing, the link is one that leads back to its own clause and no other.
pub data DeadEnd { link: Int, missing: List<Text> }

pub data Unsure { link: Int, reason: Text }

pub data Review {
  rivals: List<Rival>,
  circles: List<Chain>,
  dead_ends: List<DeadEnd>,
  unsure: List<Unsure>,
}

pub fn Review.new(contract: Contract) -> Review {
  Review {
    rivals: rivals_in(contract),
    circles: conflicts.circles(contract.ranking),
    dead_ends: dead_ends_in(contract),
    unsure: unsure_in(contract),
  }
}

// However many rivals there are, they're one thing to settle.
pub fn Review.problem_count(self) -> Int { min(@rivals.size, 1) + @circles.size + @dead_ends.size }

fn Review.contradicted(self) -> List<Int> {
  @rivals.map(rival => rival.link) + @circles.flat_map(circle => circle.map(step => step.wording))
}

// Whether the link is quoted in a conflict or a circle.
pub fn Review.contradicts(self, link: Int) -> Bool { @contradicted().has(link) }

pub fn Review.problem_links(self) -> List<Int> {
  @contradicted() + @dead_ends.map(dead_end => dead_end.link)
}

pub fn Review.missing_from(self, link: Int) -> List<Text> {
  @dead_ends.first_where(dead_end => dead_end.link == link)?.missing else []
}

fn rivals_in(contract: Contract) -> List<Rival> {
  claim every link, wording in contract.ranking.wordings {
    every other, its in contract.ranking.wordings {
      if conflicts.are_rivals(wording, its) {
        any rival in result { rival.link == link and rival.against.has(other) }
      }
    }
  }

  var rivals = List<Rival>()
  for link in 0..contract.links.size {
    against = conflicts.rivals_of(contract.ranking, link)
    if not against.is_empty() { rivals.push(Rival { link, against }) }
  }

  rivals
}

fn labels_in(reading: Reading) -> List<Text> {
  reading.subjects + reading.targets + reading.exceptions
}

fn missing(clauses: [Clause], reading: Reading) -> List<Text> {
  claim every label: Text {
    result.has(label)
      == (labels_in(reading).has(label) and every clause in clauses { clause.label != label })
  }

  labels_in(reading).filter(label => not clauses.any(clause => clause.label == label))
}

fn dead_ends_in(contract: Contract) -> List<DeadEnd> {
  claim every link, it in contract.links {
    labels = missing(contract.outline.clauses, it.reading)
    labels.is_empty()
      or any dead_end in result { dead_end.link == link and dead_end.missing == labels }
  }

  var dead_ends = List<DeadEnd>()
  for link, it in contract.links {
    labels = missing(contract.outline.clauses, it.reading)
    if not labels.is_empty() or ranks_nothing(contract, link) {
      dead_ends.push(DeadEnd { link, missing: labels })
    }
  }

  dead_ends
}

// Renumbering can leave clause 5 "subject to clause 5".
fn ranks_nothing(contract: Contract, link: Int) -> Bool {
  wording = contract.ranking.wordings[link]
  wording.force != :mentions
    and not wording.is_blanket
    and not (contract.spans.any(span => wording.puts_above(span.clause))
      and contract.spans.any(span => wording.puts_below(span.clause)))
}

fn unsure_in(contract: Contract) -> List<Unsure> {
  var unsure = List<Unsure>()
  for link, it in contract.links {
    if it.origin != :found { continue }
    shared = it.reading.targets.first_where(label => {
      contract.outline.clauses.count(clause => clause.label == label) > 1
    })

    if it.reference.doubt is some(doubt) {
      unsure.push(Unsure { link, reason: doubt.explanation })
    } else if shared is some(label) {
      unsure.push(Unsure {
        link,
        reason: "More than one clause is numbered {label}, so this is read as meaning them all.",
      })
    }
  }

  unsure
}
