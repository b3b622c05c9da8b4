// Writes and corrects small contracts, reads them back, and checks what the page would say against
// a slow model that knows nothing of the parser, of spans or of searches.
import ../reading/references { Reading }
import ../rules/chains { Step }
import ../rules/standings { Standing }
import ./comparison { Difference }
import ./contract { Contract }
import ./drafting { Action, Drafting, Expected, Said }
import ./list_styles { labels }
import ./memo
import ./neighbors { Side }
import ./pieces
import ./review { Review }

const count = 10
const far = 99

fn is_within(inner: Int, outer: Str) -> Bool { labels[inner].starts_with(outer) }

fn is_named(clause: Int, names: [Text]) -> Bool { names.any(name => is_within(clause, name)) }

fn claims_everything(reading: Reading) -> Bool {
  reading.is_blanket and reading.force == :overrides
}

// The subclauses that make the same claim to override everything, without excepting their clause.
fn rival_parts(reading: Reading, all: [Reading]) -> List<Text> {
  all.filter(other => claims_everything(reading) and claims_everything(other)).flat_map(other => {
    other.subjects.filter(part => {
      reading.subjects.any(own => {
        part != own
          and part.starts_with(own)
          and not other.exceptions.any(it => own.starts_with(it))
      })
    })
  })
}

fn is_own(reading: Reading, all: [Reading], clause: Int) -> Bool {
  apart = reading.targets + reading.exceptions + rival_parts(reading, all)
  reading.subjects.any(subject => {
    parts = apart.filter(it => it != subject and it.starts_with(subject))
    is_within(clause, subject) and not is_named(clause, parts)
  })
}

fn is_other(reading: Reading, all: [Reading], clause: Int) -> Bool {
  (reading.is_blanket or is_named(clause, reading.targets))
    and not is_named(clause, reading.exceptions)
    and not is_own(reading, all, clause)
}

fn ranks(reading: Reading, all: [Reading], upper: Int, lower: Int) -> Bool {
  (own, other) = if reading.force == :overrides { (upper, lower) } else { (lower, upper) }
  reading.force != :mentions and is_own(reading, all, own) and is_other(reading, all, other)
}

type Pairs = List<(Int, Int)>

const every_pair: Pairs = List.filled_by(count * count, index => (index / count, index % count))

// The pairs that each link ranks as it's written, those that it still ranks, and the fewest steps
// from each clause down to each other.
data Model {
  readings: List<Reading>,
  written: List<Pairs>,
  pairs: List<Pairs>,
  steps: List<List<Int>>,
}

fn Model.new(readings: [Reading]) -> Model {
  written = readings.map(reading => every_pair.filter(((a, b)) => ranks(reading, readings, a, b)))
  before = Model { readings, written, pairs: written, steps: fewest_steps(written) }
  pairs = List.filled_by(readings.size, link => {
    written[link].filter(((a, b)) => not before.gives_way(link, a, b))
  })

  Model { readings, written, pairs, steps: fewest_steps(pairs) }
}

fn Model.gives_way(self, link: Int, upper: Int, lower: Int) -> Bool {
  reading = @readings[link]
  other = if reading.force == :overrides { lower } else { upper }
  is_conflict = List.filled_by(@readings.size, it => it).any(rival => {
    @written[rival].has((lower, upper)) and @are_rivals(link, rival)
  })

  reading.is_blanket
    and @is_above(lower, upper)
    and not is_named(other, reading.targets)
    and not is_conflict
}

fn fewest_steps(pairs: [Pairs]) -> List<List<Int>> {
  var steps = List.filled(count, List.filled(count, far))
  for ranked in pairs {
    for (a, b) in ranked { steps[a][b] = 1 }
  }

  for via in 0..count {
    for (a, b) in every_pair {
      steps[a][b] = min(steps[a][b], steps[a][via] + steps[via][b])
    }
  }

  steps
}

fn Model.is_above(self, upper: Int, lower: Int) -> Bool { @steps[upper][lower] < far }

type Actions = List<Action> where it.size <= 8
type Sentences = List<Said> where it.size <= 8

// With many links nearly everything conflicts, so the contract is checked after each action.
test "a contract agrees with the model as it's written and corrected" (actions: Actions) {
  var drafting = Drafting()
  for action in actions {
    drafting.apply(action)
    check(drafting)
  }
}

test "a contract agrees with the model when every link comes from its text" (all: Sentences) {
  var drafting = Drafting()
  for said in all {
    drafting.apply(:write(said))
    check(drafting)
  }
}

fn check(drafting: Drafting) {
  read = Contract(drafting.draft)
  model = Model(drafting.expected.map(it => it.reading()))
  expect read.outline.clauses.map(clause => clause.label) == labels
  check_links(read, drafting.expected)
  check_verdicts(read, model)
  check_review(read, model, drafting.expected)
  check_differences(read, model)
  check_paper(read)
  for center in 0..count { check_follow(read, model, center) }
}

fn in_order(names: [Text]) -> List<Text> { Set.of(names).keys().sorted() }

fn plain(reading: Reading) -> Reading {
  Reading {
    ..reading,
    targets: in_order(reading.targets),
    exceptions: in_order(reading.exceptions),
  }
}

fn check_links(read: Contract, expected: [Expected]) {
  expect read.links.map(link => {
    (link.reference.clause, "{read.outline.quote(link.reference.sentence)}", plain(link.reading))
  }) == expected.map(it => (it.own, it.sentence, plain(it.reading())))

  for link, it in expected {
    expect (read.links[link].origin == :found) == (it.correction is none)
    expect (read.links[link].origin == :added) == (it.found is none)
  }
}

fn check_verdicts(read: Contract, model: Model) {
  for a in 0..count {
    for b in a + 1..count {
      (down, up): (List<Step>, List<Step>) = match read.ranking.compare(a, b) {
        :unranked => ([], [])
        :first_prevails(chain) => (chain, [])
        :second_prevails(chain) => ([], chain)
        :conflict(for_first, for_second) => (for_first, for_second)
      }

      expect (down.size, up.size) == (model.steps[a][b] % far, model.steps[b][a] % far)
      expect (down + up).all(step => model.pairs[step.wording].has((step.upper, step.lower)))
      expect comparison.given_way(read, a, b)
        == List.filled_by(model.pairs.size, link => link).filter(link => {
          [(a, b), (b, a)].any(it => model.written[link].has(it) and not model.pairs[link].has(it))
        })
    }
  }
}

fn Model.are_rivals(self, one: Int, other: Int) -> Bool {
  [one, other].all(link => claims_everything(@readings[link])) and @pairs[one].any(((a, b)) => {
    @readings[one].subjects.has(labels[a])
      and @readings[other].subjects.has(labels[b])
      and @pairs[other].has((b, a))
  })
}

fn check_review(read: Contract, model: Model, expected: [Expected]) {
  review = Review(read)
  written = memo.write(read, review)
  all = List.filled_by(expected.size, link => link)
  for link, reading in model.readings {
    against = review.rivals.first_where(it => it.link == link)?.against else []
    expect against == all.filter(other => model.are_rivals(link, other))
    expect review.contradicts(link) == model.pairs[link].any(((a, b)) => model.is_above(b, a))

    missing = (reading.targets + reading.exceptions).filter(label => not labels.has(label))
    is_idle = reading.force != :mentions and not reading.is_blanket and model.pairs[link] == []
    expect in_order(review.missing_from(link)) == in_order(missing)
    expect review.dead_ends.any(it => it.link == link) == (missing != [] or is_idle)

    is_listed = review.contradicts(link) or missing != [] or is_idle
    quotation = "{labels[expected[link].own]}: “{expected[link].sentence}”"
    expect not is_listed or written.contains(quotation)
  }

  expect review.unsure.map(it => it.link)
    == all.filter(link => expected[link].is_doubtful and expected[link].correction is none)
}

fn Model.standing(self, clause: Int, center: Int) -> Standing {
  match (@is_above(clause, center), @is_above(center, clause)) {
    (true, true) => :conflict
    (true, false) => :prevails
    (false, true) => :yields
    (false, false) => :unranked
  }
}

fn is_inside(inner: Difference, outer: Difference) -> Bool {
  is_within(inner.first, labels[outer.first]) and is_within(inner.second, labels[outer.second])
}

// A pair is listed just if one of the closest entries around it, or the verdict, says otherwise.
fn check_differences(read: Contract, model: Model) {
  // These are 1 and 2, 1.1 and 2.1, and 3 and 2, each with the smaller first.
  for (first, second) in [(0, 3), (1, 4), (9, 3)] {
    listed = comparison.differences(read, first, second)
    expect comparison.differences(read, second, first) == listed

    verdict = Difference { first, second, standing: model.standing(second, first) }
    var needed = List<Difference>()
    for a in 0..count {
      for b in 0..count {
        pair = Difference { first: a, second: b, standing: model.standing(b, a) }
        around = (listed + [verdict]).filter(it => it != pair and is_inside(pair, it))
        closest = around.filter(it => around.all(other => other == it or not is_inside(other, it)))
        if closest.any(it => it.standing != pair.standing) { needed.push(pair) }
      }
    }

    expect listed == needed
  }
}

// The margin ranks every clause, and Follow draws every one that's directly ranked, as itself, as a
// clause that it's part of, or as "All".
fn check_follow(read: Contract, model: Model, center: Int) {
  expect standings.standings(read.ranking, center) == List.filled_by(count, clause => {
    if clause == center { Standing.unranked } else { model.standing(clause, center) }
  })

  drawn = neighbors.of(read, center)
  for link, pairs in model.pairs {
    // Nothing is drawn for wording that gave way wherever it touched the center.
    if model.written[link].any(((a, b)) => center == a or center == b) {
      expect drawn.any(it => it.link == link) == pairs.any(((a, b)) => center == a or center == b)
    }

    for (upper, lower) in pairs {
      if center != upper and center != lower { continue }
      (side, other) = if center == lower { (Side.above, upper) } else { (Side.below, lower) }
      expect drawn.any(it => {
        is_shown = it.end == :general or (it.end is :clause(end) and is_within(other, labels[end]))
        it.link == link and it.side == side and is_shown
      })
    }
  }
}

// The contract is shown word for word, and each link is marked once, where it can be corrected.
fn check_paper(read: Contract) {
  blocks = pieces.blocks(read)
  expect blocks.map(block => block.pieces.map(piece => piece.words).join(""))
    == read.outline.text.lines().map(line => "{line.cut(' ').1 else ""}")
  expect blocks.flat_map(block => block.pieces.filter_map(piece => piece.link))
    == List.filled_by(read.links.size, link => link)
}
