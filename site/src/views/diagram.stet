// Draws a clause with those that prevail over it above, those that yield below, and mere mentions
// off to the sides.
import ../contract/contract { listed }
import ../contract/neighbors { End, Neighbor, Side }
import ../desk
import ../focus
import ./parts { ClauseChip, force_class }

// A row has room for this many. The rest are counted, and are all in the lists below the drawing.
const most_in_row = 4

// It draws only links, so it mustn't deny what an order may say.
pub view Diagram(center: Int, all: [Neighbor], has_order: Bool) {
  (none_above, none_below) = if has_order {
    ("No link puts a clause over it", "No link puts a clause under it")
  } else {
    ("No clause prevails over it", "No clause yields to it")
  }

  <div class="diagram">
    <Tier center={center} all={all} side={:above} title="Prevails over it" empty={none_above}/>
    <div class="middle">
      <Aside all={all} side={:mentioning} title="Mentioned by"/>
      <div class="node center">
        <b>{desk.contract.label(center)}</b>
        <span>{desk.contract.outline.caption(center)}</span>
      </div>
      <Aside all={all} side={:mentioned} title="Mentions"/>
    </div>
    <Tier center={center} all={all} side={:below} title="Yields to it" empty={none_below}/>
  </div>
}

view Tier(center: Int, all: [Neighbor], side: Side, title: Str, empty: Str) {
  row = neighbors.one_for_each_end(all, side)
  shown = row[..min(row.size, most_in_row)]

  <div class="tier" class.below={side == :below} role="group" aria-label={title}>
    if row.is_empty() {
      <p class="nobody">{empty}</p>
    } else {
      <p class="tier-title">
        {title}
        if row.size > shown.size { " · {row.size - shown.size} more listed below" }
      </p>
      <div class="nodes">
        for i, neighbor in shown key i { <Node center={center} neighbor={neighbor}/> }
      </div>
      <div class="wires" aria-hidden="true">
        <svg viewBox="0 0 100 100" preserveAspectRatio="none">
          for i, neighbor in shown key i {
            <path
              class={tone(neighbor)}
              d={wire(i, shown.size)}
              vector-effect="non-scaling-stroke"
            />
          }
        </svg>
      </div>
    }
  </div>
}

// A curve from the middle of a row's node to the central one, which it meets near its middle.
fn wire(place: Int, count: Int) -> Text {
  from = (F64(place) + 0.5) * 100.0 / F64(count)
  to = 50.0 + (from - 50.0) * 0.22
  "M {from.to_fixed(1)} 0 C {from.to_fixed(1)} 65 {to.to_fixed(1)} 35 {to.to_fixed(1)} 100"
}

fn tone(neighbor: Neighbor) -> Literal {
  match neighbor.end {
    :missing(_) => "broken"
    :clause(clause) if focus.around.get(clause)?.standing == :conflict => "conflict"
    else => force_class(desk.contract.links[neighbor.link].reading.force)
  }
}

view Node(center: Int, neighbor: Neighbor) {
  link = desk.contract.links.get(neighbor.link) else return
  is_target = neighbor.end is not :clause(it)
    or not desk.contract.ranking.wordings[neighbor.link].speaks_for(it)
  exceptions = if is_target { link.reading.exceptions } else { [] }

  <div class="spoke {tone(neighbor)}">
    match neighbor.end {
      :clause(clause) => <button
        class="node plain"
        aria-label="Go to {desk.contract.label(clause)}"
        on.click={focus.follow(clause)}
      >
        <b>{desk.contract.label(clause)}</b>
        <span>{desk.contract.outline.caption(clause)}</span>
        if focus.around.get(clause)?.standing == :conflict { <em>"in conflict"</em> }
      </button>
      :general => <div class="node"><b>"All"</b><span>"Every other clause"</span></div>
      :missing(label) => <div class="node"><b>{label}</b><span>"No such clause"</span></div>
    }
    <small>
      if link.origin is :corrected | :added { "your reading" } else { "“{link.reference.cue}”" }
      if link.reading.is_blanket and not is_target { " all" }
      if not exceptions.is_empty() { ", except {listed(exceptions)}" }
      if not neighbors.spared(desk.contract, neighbor.link, center).is_empty() {
        ", but partly gave way"
      }
    </small>
  </div>
}

view Aside(all: [Neighbor], side: Side, title: Str) {
  row = neighbors.one_for_each_end(all, side)

  <div
    class="aside mentions"
    class.after={side == :mentioned}
    class.filled={not row.is_empty()}
    role="group"
    aria-label={title}
  >
    if not row.is_empty() {
      <div>
        <small>{title}</small>
        for i, neighbor in row key i {
          match neighbor.end {
            :clause(clause) => <ClauseChip clause={clause}/>
            :general => <span class="tag">"All"</span>
            :missing(label) => <span class="tag broken">{label}</span>
          }
        }
      </div>
    }
  </div>
}
