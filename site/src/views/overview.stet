// The whole contract along one line, with an arc for each priority: overrides above it, and yields
// below.
import ../contract/contract { summary }
import ../desk
import ../focus
import ./parts { force_class }

const width = 520.0
const margin = 8.0
const axis = 105.0
const band = 9.0
const tallest = 84.0

pub view Overview() {
  <figure>
    <svg viewBox="0 0 520 210" role="img" aria-label="Each priority, as an arc between two clauses">
      for clause, it in desk.contract.outline.clauses key clause {
        if it.depth == 0 { <Stretch clause={clause}/> }
      }
      for link, it in desk.contract.links key link {
        if it.reading.force != :mentions { <Arcs link={link}/> }
      }
    </svg>
    <figcaption>
      "The contract runs from left to right. "
      <b class="overrides">"Overrides"</b>
      " arch above it and "
      <b class="yields">"yields"</b> " hang below, with a dot at the end that prevails. "
      <b class="conflict">"Contradictions"</b> " are red, and a flag refers to every clause."
    </figcaption>
  </figure>
}

// Where a clause begins along the line.
fn edge(clause: Int) -> F64 {
  margin + (width - 2.0 * margin) * F64(clause) / F64(max(desk.contract.spans.size, 1))
}

fn middle(clause: Int) -> F64 { (edge(clause) + edge(clause + 1)) / 2.0 }

view Stretch(clause: Int) {
  span = desk.contract.spans.get(clause) else return
  (left, right) = (edge(clause), edge(span.end))
  name = desk.contract.label(clause).replace("Schedule", "Sch").replace("Article ", "")

  <g
    class="stretch"
    role="presentation"
    data-tip={desk.contract.outline.title_of(clause)}
    on.click={focus.follow(clause)}
  >
    <rect x={left} y={axis - band} width={right - left} height={2.0 * band} rx="3"/>
    if right - left > 6.5 * F64(name.size) + 2.0 {
      <text x={(left + right) / 2.0} y={axis + 3.5}>{name}</text>
    }
  </g>
}

view Arcs(link: Int) {
  it = desk.contract.links.get(link) else return
  wording = desk.contract.ranking.wordings[link]
  is_above = wording.force == :overrides
  tone: Literal = if desk.review.contradicts(link) {
    "conflict"
  } else {
    force_class(wording.force)
  }

  <g
    class="arcs {tone}"
    role="presentation"
    data-tip={summary(it.reading)}
    on.click={focus.follow(it.reference.clause)}
  >
    for i, subject in wording.subjects key i {
      from = middle(subject.clause)
      if wording.is_general { <path class="flag" d={flag(from, is_above)}/> }
      for j, target in wording.reached_targets() key j {
        to = middle(target.clause)
        <path d={arc(from, to, is_above)}/>
        <circle cx={if is_above { from } else { to }} cy={level(0.0, is_above)} r="3"/>
      }
    }
  </g>
}

// The y of a point that's this far from the line's edge.
fn level(height: F64, is_above: Bool) -> F64 {
  if is_above { axis - band - 2.0 - height } else { axis + band + 2.0 + height }
}

// A longer arc is taller, so that arcs nest.
fn arc(from: F64, to: F64, is_above: Bool) -> Text {
  height = 8.0 + tallest * ((to - from).abs() / width).sqrt()
  (base, top) = (level(0.0, is_above), level(height * 4.0 / 3.0, is_above).to_fixed(1))
  (start, end) = (from.to_fixed(1), to.to_fixed(1))
  "M {start} {base} C {start} {top} {end} {top} {end} {base}"
}

fn flag(at: F64, is_above: Bool) -> Text {
  "M {at.to_fixed(1)} {level(0.0, is_above)} V {level(tallest, is_above)} l 14 {if is_above { "5 l -14 5" } else { "-5 l -14 -5" }}"
}
