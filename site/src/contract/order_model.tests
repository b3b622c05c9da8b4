// Writes small contracts that have orders and links, and checks what the page would say of every
// two clauses against a slow model, which goes only by labels.
import ../rules/fallback { Rank }
import ../rules/standings { Standing }
import ./comparison
import ./contract { Contract }
import ./corrections { Draft }
import ./fixtures { scheduled }
import ./memo
import ./pieces
import ./review { Review }

// The orders and links are written in further subclauses of clause 3.
const labels: List<Text> = [
  "1", "1.1", "2", "2.1", "2.2", "3", "Schedule 1", "Schedule 1 para 1", "Schedule 2",
  "Schedule 2 para 1", "Schedule 2 para 2", "Annex A",
]

type Label = Int where 0 <= it < labels.size

fn cited(clause: Label) -> Text {
  match labels[clause].cut_text(" para ") {
    (schedule, some(number)) => "paragraph {number} of {schedule}"
    (label, none) => if label.has(' ') { label } else { "clause {label}" }
  }
}

fn is_within(inner: Str, outer: Label) -> Bool { inner.starts_with(labels[outer]) }

type Name = numbered(Label) | body | schedules | annexes | missing | other(mentioned: Label)

fn Name.words(self) -> Text {
  match self {
    :numbered(clause) => cited(clause)
    :body => "the clauses"
    :schedules => "the other Schedules"
    :annexes => "the Annexes"
    :missing => "Schedule 9"
    :other(clause) => "any form signed under {cited(clause)}"
  }
}

// A longer label is a closer one.
fn Name.closeness(self, label: Str) -> Int? {
  (is_in, closeness) = match self {
    :numbered(clause) => (is_within(label, clause), labels[clause].size)
    :body => (label[0].is_digit(), 0)
    :schedules => (label.starts_with("Schedule"), 0)
    :annexes => (label.starts_with("Annex"), 0)
    :missing | :other(_) => (false, 0)
  }

  if is_in { closeness } else { none }
}

// An exception is always of something that the item could include.
data Item { name: Name, exception: Label? }

fn Item.excepted(self) -> Label? {
  if @name.closeness(labels[try @exception]) is none { none } else { @exception }
}

fn Item.words(self) -> Text {
  @name.words() + (@excepted().map(it => " (other than {cited(it)})") else "")
}

type Items = List<Item> where 2 <= it.size <= 4
type Change = unchanged | top_two_swapped | no_order
data Said { items: Items, is_ascending: Bool, is_one_line: Bool, change: Change }

fn Said.words(self) -> Text {
  gap = if @is_one_line { " " } else { "\n" }
  list = List.filled_by(@items.size, i => "({"abcd"[i..i + 1]}) {@items[i].words()}")
  "The following {if @is_ascending { "ascending " } else { "" }}order of priority applies:{gap}{list.join(";{gap}")}."
}

fn Said.place(self, label: Str) -> Int? {
  var tiers = if @is_ascending { @items.reversed() } else { @items[..].map(it => it) }
  if @change == :top_two_swapped { tiers.swap(0, 1) }
  if @change == :no_order { return none }

  closeness = tiers.map(it => {
    if it.excepted() is some(clause) and is_within(label, clause) {
      none
    } else {
      it.name.closeness(label)
    }
  })

  closeness.find(try closeness.filter_map(it => it).max())
}

fn Said.ranks(self, upper: Str, lower: Str) -> Bool {
  @place(upper) is some(high) and @place(lower) is some(low) and high < low
}

type Orders = List<Said> where it.size <= 3
type Links = List<(Label, Label)> where it.size <= 4

fn written(orders: [Said], links: [(Label, Label)]) -> Contract {
  words = orders.map(it => it.words())
    + links.map(((upper, lower)) => "Then {cited(upper)} prevails over {cited(lower)}.")
  third = List.filled_by(words.size, i => "3.{i + 1} {words[i]}\n").join("")
  var draft = Draft {
    text: "1. A.\n1.1 B.\n2. C.\n2.1 D.\n2.2 E.\n3. F.\n{third}Schedule 1\n1. G.\nSchedule 2\n1. H.\n2. I.\nAnnex A",
  }

  for index, order in Contract(draft).orders {
    var reading = copy order.reading
    match orders[index].change {
      :unchanged => continue
      :top_two_swapped => reading.tiers.swap(0, 1)
      :no_order => reading.is_order = false
    }

    draft.correct_order(order.anchor, reading)
  }

  Contract(draft)
}

table standing(is_above: Bool, is_below: Bool) -> Standing {
  false | false => :unranked
  true  | false => :prevails
  false | true  => :yields
  true  | true  => :conflict
}

test "Compare, the margin and Review agree with the model" (orders: Orders, all_links: Links) {
  // model.tests has the links between a clause and its own parts.
  links = all_links.filter(((a, b)) => not is_within(labels[a], b) and not is_within(labels[b], a))
  read = written(orders, links)
  (review, all) = (Review(read), read.outline.clauses.map(clause => clause.label))
  expect read.orders.size == orders.size
  pairs = List.filled_by(all.size * all.size, i => (i / all.size, i % all.size))
  ranked = links.map(((upper, lower)) => {
    pairs.filter(((a, b)) => is_within(all[a], upper) and is_within(all[b], lower))
  })

  var is_over = List.filled(all.size, List.filled(all.size, false))
  for (a, b) in ranked.flat_map(it => it) { is_over[a][b] = true }
  for via in 0..all.size {
    for (a, b) in pairs {
      is_over[a][b] = is_over[a][b] or (is_over[a][via] and is_over[via][b])
    }
  }

  margins = List.filled_by(all.size, it => fallback.ranks_against(read.ranking, read.tierings, it))
  positions = List.filled_by(orders.size, order => order)
  var clashes = Set<(Int, Int)>()
  for (a, b) in pairs.filter(((a, b)) => a != b) {
    down = positions.filter(it => orders[it].ranks(all[a], all[b]))
    up = positions.filter(it => orders[it].ranks(all[b], all[a]))
    by_links = standing(is_over[a][b], is_over[b][a])
    expected = if by_links == :unranked { standing(down != [], up != []) } else { by_links }
    expect margins[b][a] == Rank { standing: expected, is_by_order: expected != by_links }
    expect match fallback.rule(read.ranking, read.tierings, a, b) {
      :unranked => expected == :unranked
      :by_chain(upper, _, _, against) => (by_links, against)
        == if upper == a { (Standing.prevails, up) } else { (Standing.yields, down) }
      :chains_conflict(_, _) => by_links == :conflict and review.circles != []
      :by_orders(upper, _, found) => by_links == :unranked
        and (expected, found)
          == if upper == a { (Standing.prevails, down) } else { (Standing.yields, up) }
      :orders_conflict(for_first, for_second) =>
        by_links == :unranked and expected == :conflict and (for_first, for_second) == (down, up)
    }

    for one in down {
      for other in up {
        if by_links == :unranked and one < other { _ = clashes.add((one, other)) }
      }
    }
  }

  expect review.clashes.map(it => (it.first, it.second)) == clashes.keys().sorted()
  priorities = List
    .filled_by(read.links.size, it => it)
    .filter(it => read.links[it].reading.force != :mentions)
  expect review.departures.map(it => priorities.find(it.step.wording) else -1)
    == List.filled_by(links.size, it => it).filter(link => {
      ranked[link].any(((a, b)) => orders.any(order => order.ranks(all[b], all[a])))
    })

  check_review(review, orders)
  check_differences(read, margins)
  check_paper(read)
}

fn check_review(review: Review, orders: [Said]) {
  expect review.gaps.size == orders.sum(order => order.items.count(it => it.name == :missing))
  expect review.dead_ends == [] and review.unsure == []
  expect review.unsure_orders.size == orders.count(
    order => order.change == :unchanged and order.items.any(it => it.name is :other(_))
  )
}

// Any part of clause 2 and of Schedule 2 rank as the last entry that includes them says.
fn check_differences(read: Contract, margins: [List<Rank>]) {
  (one, other) =
    (read.spans[2], read.spans[read.outline.find("Schedule 2") else panic("it's there")])
  listed = comparison.differences(read, one.clause, other.clause)
  for a in one.clause..one.end {
    for b in other.clause..other.end {
      entry = listed.last_where(it => read.spans[it.first].has(a) and read.spans[it.second].has(b))
      expect margins[a][b].standing
        == (entry?.standing else margins[one.clause][other.clause].standing)
    }
  }
}

// The contract is shown word for word, and each link and order can be clicked.
fn check_paper(read: Contract) {
  blocks = pieces.blocks(read)
  expect blocks.map(block => block.pieces.map(piece => piece.words).join(""))
    == read.outline.paragraphs.map(it => "{read.outline.quote(it.extent)}")

  all = blocks.flat_map(block => block.pieces)
  expect all.filter_map(piece => piece.link) == List.filled_by(read.links.size, link => link)
  for index, order in read.orders {
    expect all.any(piece => piece.order == index)
    tiers = List.filled_by(order.reading.tiers.size, tier => tier)
    expect pieces.of_order(read.outline, order, tiers).map(it => it.words).join("")
      == read.outline.quote(order.passage.whole)
  }
}

const scraps: List<Text> = [
  "the following order of precedence applies:",
  "in ascending order of priority",
  "order",
  "is",
  "If there is a conflict between",
  "conflict with",
  "the clauses",
  "the Schedules",
  "Schedule 1",
  "Schedule 2",
  "this Agreement",
  "the body",
  "clause 2.1",
  "paragraph 2 of",
  "(other than",
  ")",
  "(",
  "prevail over",
  "prevails",
  "are subject to",
  "Nothing in",
  "shall limit",
  "the latter",
  "and",
  "then",
  ",",
  ";",
  ":",
  ".",
  "(a)",
  "(b)",
  "\n(a)",
  "\n(b)",
  "\n(i)",
  "\n3.1.1",
  "\n-",
  "\n\n",
  "first",
  "If",
  "The",
]

type Scrap = Int where 0 <= it < scraps.size

test "jumbled words are read, reviewed and shown without loss" (jumble: List<Scrap>) {
  for start in ["", "The order of precedence is: ", "If the clauses conflict with "] {
    read = Contract(Draft {
      text: scheduled(start + jumble[..min(jumble.size, 40)].map(it => scraps[it]).join(" ")),
    })

    _ = memo.write(read, Review(read))
    check_paper(read)
  }
}

test "an order in another's item can be clicked, and the list is a reading to check" {
  words = "The order of priority is: (a) the clauses prevail over the Schedules; (b) Schedule 2."
  read = Contract(Draft { text: scheduled(words) })
  expect read.orders.map(it => it.passage.doubt) == [some(:item_statement), none]
  check_paper(read)
}
