// What the lawyer is looking at.
import ./contract/neighbors
import ./desk
import ./rules/fallback { Rank }
import ./screen

// A clause that was chosen, which can be found again after the text has been edited.
data Bookmark { clause: Int, label: Text }

fn bookmark(clause: Int) -> Bookmark { Bookmark { clause, label: desk.contract.label(clause) } }

fn find(mark: Bookmark) -> Int? {
  outline = desk.contract.outline
  if outline.clauses.get(mark.clause)?.label == mark.label {
    mark.clause
  } else {
    outline.find(mark.label)
  }
}

pub table Tab | label: Str {
  contract    | "Contract"
  follow      | "Follow"
  compare     | "Compare"
  review      | "Review"
  all_links   | "All links"
}

var chosen_tab = Tab.follow

// The contract is a tab only where there's no room for it beside the others.
pub live tabs = Tab.all.filter(it => it != :contract or screen.room == :narrow)
pub live tab = if @tabs.has(@chosen_tab) { @chosen_tab } else { Tab.follow }

pub fn show(next: Tab) { @chosen_tab = next }

const longest_trail = 6

var visited = List<Bookmark>()

// The clauses that have been followed, ending with the one at the center.
pub live trail: List<Int> = {
  found = @visited.filter_map(mark => find(mark))
  if found.is_empty() and neighbors.busiest(desk.contract) is some(first) { [first] } else { found }
}

pub live center = @trail.last()

pub live around: List<Rank> = if @center is some(clause) {
  fallback.ranks_against(desk.contract.ranking, desk.contract.tierings, clause)
} else {
  []
}

// Going to a clause that's already on the trail goes back to it.
pub fn follow(clause: Int) {
  kept = copy @trail[..(@trail.find(clause) else @trail.size)]
  @visited = (kept[max(kept.size + 1 - longest_trail, 0)..] + [clause]).map(it => bookmark(it))
  @chosen_tab = :follow
  Window.scroll_into_view("clause-{clause}")
  Window.scroll_into_view("panel-top")
}

var first_chosen: Bookmark? = none
var second_chosen: Bookmark? = none

// The two clauses being compared. Until one is chosen, the first is the central one.
pub live first = if @first_chosen is some(mark) { find(mark) } else { @center }
pub live second = if @second_chosen is some(mark) { find(mark) } else { none }

pub fn choose_first(clause: Int) { @first_chosen = bookmark(clause) }

pub fn choose_second(clause: Int) {
  if @first is some(other) { choose_first(other) }
  @second_chosen = bookmark(clause)
}

pub fn compare(one: Int, other: Int) {
  (@first_chosen, @second_chosen, @chosen_tab) = (bookmark(one), bookmark(other), :compare)
  Window.scroll_into_view("panel-top")
}

// Whether the open tab is about this clause.
pub fn is_chosen(clause: Int) -> Bool {
  if @tab == :compare { @first == clause or @second == clause } else { @center == clause }
}

pub fn start_over() {
  (@visited, @first_chosen, @second_chosen, @chosen_tab) = ([], none, none, :follow)
  Window.scroll("paper", 0, 0)
}
