// Writes small contracts from known links, reads them back, and checks every verdict against a slow
// model that knows nothing of the parser, of spans or of searches.
import ../rules/priority { Force }
import ./contract { contract_of }
import ./review { Review }

const labels: List<Text> = ["1", "1.1", "1.2", "1.2(a)", "2", "2.1", "3"]

type Label = Int where 0 <= it < 7

// With no target, it's a blanket.
data Said { own: Label, force: Force, target: Label?, exception: Label? }

fn sentence(said: Said) -> Text {
  cue = match said.force {
    :yields => "Subject to"
    :overrides => "Notwithstanding"
    :mentions => "Under"
  }

  target = if said.target is some(it) { "clause {labels[it]}" } else { "any other provision" }
  exception = if said.exception is some(it) { " (other than clause {labels[it]})" } else { "" }
  " {cue} {target}{exception}, it shall act."
}

fn written(all: [Said]) -> Text {
  var text = ""
  for index, label in labels {
    number = if label.has('(') { "(a)" } else { "{label}." }
    text += "{number} It shall pay.{all.filter(said => said.own == index).map(sentence).join("")}\n"
  }

  text
}

fn is_within(inner: Int, outer: Int) -> Bool { labels[inner].starts_with(labels[outer]) }

fn is_named(clause: Int, name: Label?) -> Bool { name is some(it) and is_within(clause, it) }

fn is_own(said: Said, clause: Int) -> Bool {
  is_singled_out = [said.target, said.exception].any(name => {
    is_named(clause, name) and name is some(it) and it != said.own and is_within(it, said.own)
  })

  is_within(clause, said.own) and not is_singled_out
}

fn is_other(said: Said, clause: Int) -> Bool {
  (said.target is none or is_named(clause, said.target))
    and not is_named(clause, said.exception)
    and not is_own(said, clause)
}

// Whether each clause is above each other.
fn closure(all: [Said]) -> List<List<Bool>> {
  var is_above = List.filled_by(7, a => List.filled_by(7, b => all.any(said => {
    (said.force == :overrides and is_own(said, a) and is_other(said, b))
      or (said.force == :yields and is_own(said, b) and is_other(said, a))
  })))

  for via in 0..7 {
    for a in 0..7 {
      for b in 0..7 {
        if is_above[a][via] and is_above[via][b] { is_above[a][b] = true }
      }
    }
  }

  is_above
}

test "verdicts and the review agree with the model" (said: List<Said>) {
  // Whenever there are many links nearly everything conflicts, so each first few are tried too.
  for count in [min(said.size, 1), min(said.size, 2), min(said.size, 4), said.size] {
    check(said[..count])
  }
}

fn check(all: [Said]) {
  read = contract_of(written(all))
  expect read.outline.clauses.map(clause => clause.label) == labels
  is_above = closure(all)
  for a in 0..7 {
    for b in a + 1..7 {
      found = match read.ranking.compare(a, b) {
        :unranked => (false, false)
        :first_prevails(_) => (true, false)
        :second_prevails(_) => (false, true)
        :conflict(_, _) => (true, true)
      }

      expect found == (is_above[a][b], is_above[b][a])
    }
  }

  review = Review(read)
  has_circle = List.filled_by(7, a => is_above[a][a]).has(true)
  expect has_circle == (review.rivals.size + review.circles.size > 0)
}
