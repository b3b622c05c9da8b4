// What the lawyer is looking at.
import ./contract/neighbors
import ./desk
import ./rules/standings { Standing }

// A clause that was chosen, which can be found again after the text has been edited.
data Bookmark { clause: Int, label: Text }

fn bookmark(clause: Int) -> Bookmark { Bookmark { clause, label: desk.contract.label(clause) } }

fn find(mark: Bookmark) -> Int? {
  outline = desk.contract.outline
  if outline.clauses.get(mark.clause)?.label == mark.label {
    mark.clause
  } else {
    outline.find(mark.label)
  }
}

const longest_trail = 6

var visited = List<Bookmark>()

// The clauses that have been followed, ending with the one at the center.
pub live trail: List<Int> = {
  found = @visited.filter_map(mark => find(mark))
  if found.is_empty() and neighbors.busiest(desk.contract) is some(first) { [first] } else { found }
}

pub live center = @trail.last()

pub live around: List<Standing> = if @center is some(clause) {
  standings.standings(desk.contract.ranking, clause)
} else {
  []
}

// Going to a clause that's already on the trail goes back to it.
pub fn follow(clause: Int) {
  kept = copy @trail[..(@trail.find(clause) else @trail.size)]
  @visited = (kept[max(kept.size + 1 - longest_trail, 0)..] + [clause]).map(it => bookmark(it))
  Window.scroll_into_view("clause-{clause}")
}

pub fn start_over() { @visited = [] }
