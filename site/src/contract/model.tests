// Writes and corrects small contracts, reads them back, and checks what the page would say against
// a slow model that knows nothing of the parser, of spans or of searches.
import ../reading/references { Reading }
import ../rules/chains { Step }
import ./contract { Contract }
import ./drafting { Action, Drafting, Expected, Said }
import ./lists { labels }
import ./review { Review }

const count = 10
const far = 99

fn is_within(inner: Int, outer: Str) -> Bool { labels[inner].starts_with(outer) }

fn is_named(clause: Int, names: [Text]) -> Bool { names.any(name => is_within(clause, name)) }

fn is_own(reading: Reading, clause: Int) -> Bool {
  reading.subjects.any(subject => {
    parts =
      (reading.targets + reading.exceptions).filter(it => it != subject and it.starts_with(subject))
    is_within(clause, subject) and not is_named(clause, parts)
  })
}

fn is_other(reading: Reading, clause: Int) -> Bool {
  (reading.is_blanket or is_named(clause, reading.targets))
    and not is_named(clause, reading.exceptions)
    and not is_own(reading, clause)
}

fn ranks(reading: Reading, upper: Int, lower: Int) -> Bool {
  (reading.force == :overrides and is_own(reading, upper) and is_other(reading, lower))
    or (reading.force == :yields and is_own(reading, lower) and is_other(reading, upper))
}

// The pairs that each link ranks, and the fewest steps from each clause down to each other.
data Model { readings: List<Reading>, pairs: List<List<(Int, Int)>>, steps: List<List<Int>> }

fn Model.new(readings: [Reading]) -> Model {
  every_pair = List.filled_by(count * count, index => (index / count, index % count))
  pairs = readings.map(reading => every_pair.filter(((a, b)) => ranks(reading, a, b)))
  var steps = List.filled(count, List.filled(count, far))
  for ranked in pairs {
    for (a, b) in ranked { steps[a][b] = 1 }
  }

  for via in 0..count {
    for (a, b) in every_pair {
      steps[a][b] = min(steps[a][b], steps[a][via] + steps[via][b])
    }
  }

  Model { readings, pairs, steps }
}

fn Model.is_above(self, upper: Int, lower: Int) -> Bool { @steps[upper][lower] < far }

type Actions = List<Action> where it.size <= 8
type Sentences = List<Said> where it.size <= 8

// With many links nearly everything conflicts, so the contract is checked after each action.
test "a contract agrees with the model as it's written and corrected" (actions: Actions) {
  var drafting = Drafting()
  for action in actions {
    drafting.apply(action)
    check(drafting)
  }
}

test "a contract agrees with the model when every link comes from its text" (all: Sentences) {
  var drafting = Drafting()
  for said in all {
    drafting.apply(:write(said))
    check(drafting)
  }
}

fn check(drafting: Drafting) {
  read = Contract(drafting.draft)
  model = Model(drafting.expected.map(it => it.reading()))
  expect read.outline.clauses.map(clause => clause.label) == labels
  check_links(read, drafting.expected)
  check_verdicts(read, model)
  check_review(read, model, drafting.expected)
}

fn in_order(names: [Text]) -> List<Text> { Set.of(names).keys().sorted() }

fn plain(reading: Reading) -> Reading {
  Reading {
    ..reading,
    targets: in_order(reading.targets),
    exceptions: in_order(reading.exceptions),
  }
}

fn check_links(read: Contract, expected: [Expected]) {
  expect read.links.map(link => {
    (link.reference.clause, "{read.outline.quote(link.reference.sentence)}", plain(link.reading))
  }) == expected.map(it => (it.own, it.sentence, plain(it.reading())))

  for link, it in expected {
    expect (read.links[link].origin == :found) == (it.correction is none)
    expect (read.links[link].origin == :added) == (it.found is none)
  }
}

fn check_verdicts(read: Contract, model: Model) {
  for a in 0..count {
    for b in a + 1..count {
      (down, up): (List<Step>, List<Step>) = match read.ranking.compare(a, b) {
        :unranked => ([], [])
        :first_prevails(chain) => (chain, [])
        :second_prevails(chain) => ([], chain)
        :conflict(for_first, for_second) => (for_first, for_second)
      }

      expect (down.size, up.size) == (model.steps[a][b] % far, model.steps[b][a] % far)
      expect (down + up).all(step => model.pairs[step.wording].has((step.upper, step.lower)))
    }
  }
}

fn Model.are_rivals(self, one: Int, other: Int) -> Bool {
  [one, other].all(link => @readings[link].is_blanket and @readings[link].force == :overrides)
    and @pairs[one].any(((a, b)) => {
      @readings[one].subjects.has(labels[a])
        and @readings[other].subjects.has(labels[b])
        and @pairs[other].has((b, a))
    })
}

fn check_review(read: Contract, model: Model, expected: [Expected]) {
  review = Review(read)
  all = List.filled_by(expected.size, link => link)
  for link, reading in model.readings {
    against = review.rivals.first_where(it => it.link == link)?.against else []
    expect against == all.filter(other => model.are_rivals(link, other))
    expect review.contradicts(link) == model.pairs[link].any(((a, b)) => model.is_above(b, a))

    missing = (reading.targets + reading.exceptions).filter(label => not labels.has(label))
    is_idle = reading.force != :mentions and not reading.is_blanket and model.pairs[link] == []
    expect in_order(review.missing_from(link)) == in_order(missing)
    expect review.dead_ends.any(it => it.link == link) == (missing != [] or is_idle)
  }

  expect review.unsure.map(it => it.link)
    == all.filter(link => expected[link].is_doubtful and expected[link].correction is none)
}
