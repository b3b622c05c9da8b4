// Cuts the contract's paragraphs at the edges of their references and orders, so that those can be
// marked.
import ../reading/outline { Extent, Outline, Paragraph }
import ../reading/passages { Passage }
import ./contract { Contract }
import ./precedence { Order }

// A piece of an order has the words of these `tiers`.
pub data Piece { words: Text, link: Int? = none, order: Int? = none, tiers: List<Int> = [] }
pub data Block { paragraph: Paragraph, pieces: List<Piece> }

// No two of these overlap, and each is within one paragraph.
data Mark { extent: Extent, link: Int? = none, order: Int? = none, tiers: List<Int> = [] }

pub fn blocks(contract: Contract) -> List<Block> {
  marks = marks_of(contract)
  contract.outline.paragraphs.map(paragraph => Block {
    paragraph,
    pieces: cut(contract.outline, marks, paragraph.extent),
  })
}

// An order gets just those of its words that aren't marked already. A list's item may hold
// another order, so the later ones are marked first.
fn marks_of(contract: Contract) -> List<Mark> {
  var marks = List.filled_by(contract.links.size, link => {
    Mark { extent: contract.links[link].reference.phrase, link }
  })

  for order, it in reverse contract.orders {
    var free = words_of(contract.outline, it.passage)
    for mark in marks {
      if it.passage.whole.overlaps(mark.extent) {
        free = free.flat_map(extent => without(extent, mark.extent))
      }
    }

    marks.append(free.map(extent => Mark { extent, order, tiers: tiers_in(it, extent) }))
  }

  marks.sorted_by(mark => (mark.extent.from, mark.extent.to))
}

// An order's phrase and its items, run together where only a space is between them.
fn words_of(outline: Outline, passage: Passage) -> List<Extent> {
  if passage.phrase.from == passage.phrase.to { return [passage.phrase] }

  var runs = List<Extent>()
  for next in (passage.items.map(item => item.words) + [passage.phrase]).sorted_by(it => it.from) {
    if runs.last() is some(last) and next.from <= last.to + 1 {
      runs[runs.size - 1].to = max(last.to, next.to)
    } else {
      runs.push(next)
    }
  }

  outline.paragraphs.filter(it => it.extent.overlaps(passage.whole)).flat_map(it => {
    runs
      .map(run => Extent { from: max(run.from, it.extent.from), to: min(run.to, it.extent.to) })
      .filter(run => run.from < run.to)
  })
}

// A tier that was added by hand goes with the order's phrase.
fn tiers_in(order: Order, extent: Extent) -> List<Int> {
  List.filled_by(order.reading.tiers.size, tier => tier).filter(tier => {
    match order.reading.tiers[tier].item {
      some(item) => order.passage.items.get(item) is some(it) and it.words.overlaps(extent)
      none => extent.covers(order.passage.phrase)
    }
  })
}

fn without(extent: Extent, taken: Extent) -> List<Extent> {
  if not extent.overlaps(taken) { return [extent] }
  [Extent { ..extent, to: taken.from }, Extent { ..extent, from: taken.to }].filter(
    it => it.from < it.to
  )
}

fn cut(outline: Outline, marks: [Mark], extent: Extent) -> List<Piece> {
  var pieces = List<Piece>(), at = extent.from
  for mark in marks[marks.partition_point(it => it.extent.from < extent.from)..] {
    if mark.extent.from > extent.to or extent.from == extent.to { break }
    pieces.push(Piece { words: outline.quote(Extent { from: at, to: mark.extent.from }) })
    pieces.push(Piece {
      words: outline.quote(mark.extent),
      link: mark.link,
      order: mark.order,
      tiers: mark.tiers,
    })

    at = mark.extent.to
  }

  pieces.push(Piece { words: outline.quote(Extent { from: at, to: extent.to }) })
  pieces
}

pub data Quoted { words: Text, is_picked: Bool = false }

// Cuts an order's words at the edges of the items that some of its tiers came from.
pub fn of_order(outline: Outline, order: Order, tiers: [Int]) -> List<Quoted> {
  var pieces = List<Quoted>(), rest = order.passage.whole
  for index, item in order.passage.items {
    if not tiers.any(tier => order.reading.tiers[tier].item == index) { continue }
    pieces.push(Quoted { words: outline.quote(Extent { ..rest, to: item.words.from }) })
    pieces.push(Quoted { words: outline.quote(item.words), is_picked: true })
    rest.from = item.words.to
  }

  pieces + [Quoted { words: outline.quote(rest) }]
}
