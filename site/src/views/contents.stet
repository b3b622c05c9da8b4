// The contract's outline, for finding one's way around a long one.
import extra/tree_view
import extra/viewers/trees
import ../desk
import ../focus

pub view Contents() {
  live outline = trees.from_records(
    desk.contract.spans,
    span => item_for(span.clause),
    span => parent_id(span.clause),
  )
  live selected: Text = if focus.center is some(clause) { "{clause}" } else { "" }
  live tree = tree_view.tree(
    @outline,
    selected: @selected,
    selects_branches: true,
    on.select: if value.to_int() is some(clause) { focus.follow(clause) },
  )

  <nav class="contents" aria-label="Outline">
    <h2>"Outline"</h2>
    <tree_view.Rows tree={@tree} label="Clauses" class="clause-tree">
      view row(it) {
        <tree_view.TreeRow tree={@tree} row={it}>
          <span class="entry">{it.label}</span>
          if it.id.to_int() is some(clause) and has_problem(clause) {
            <span class="dot" role="img" aria-label="Has something to settle"></span>
          }
        </tree_view.TreeRow>
      }
    </tree_view.Rows>
  </nav>
}

fn item_for(clause: Int) -> trees.Item {
  outline = desk.contract.outline
  trees.Item { id: "{clause}", label: "{outline.clauses[clause].number} {outline.caption(clause)}" }
}

fn parent_id(clause: Int) -> Text? { "{try desk.contract.outline.clauses[clause].parent}" }

fn has_problem(clause: Int) -> Bool {
  span = desk.contract.spans.get(clause) else return false
  desk.review.problem_clauses(desk.contract).any(it => span.has(it))
}
