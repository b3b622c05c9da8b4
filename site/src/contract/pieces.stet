// Cuts the contract's paragraphs at the edges of their references, so that those can be marked.
import ../reading/outline { Extent, Outline, Paragraph }
import ./contract { Contract }
import ./precedence { Order }

pub data Piece { words: Text, link: Int? = none }
pub data Block { paragraph: Paragraph, pieces: List<Piece> }

pub fn blocks(contract: Contract) -> List<Block> {
  contract.outline.paragraphs.map(paragraph => Block {
    paragraph,
    pieces: cut(contract, paragraph.extent),
  })
}

fn cut(contract: Contract, extent: Extent) -> List<Piece> {
  var pieces = List<Piece>(), at = extent.from
  first = contract.links.partition_point(link => link.reference.phrase.from < extent.from)
  for link in first..contract.links.size {
    phrase = contract.links[link].reference.phrase
    if phrase.from > extent.to or extent.from == extent.to { break }
    pieces.push(Piece { words: contract.outline.quote(Extent { from: at, to: phrase.from }) })
    pieces.push(Piece { words: contract.outline.quote(phrase), link })
    at = phrase.to
  }

  pieces.push(Piece { words: contract.outline.quote(Extent { from: at, to: extent.to }) })
  pieces
}

pub data Quoted { words: Text, is_picked: Bool = false }

// Cuts an order's words at the edges of the items that some of its tiers came from.
pub fn of_order(outline: Outline, order: Order, tiers: [Int]) -> List<Quoted> {
  var pieces = List<Quoted>(), rest = order.passage.whole
  for index, item in order.passage.items {
    if not tiers.any(tier => order.reading.tiers[tier].item == index) { continue }
    pieces.push(Quoted { words: outline.quote(Extent { ..rest, to: item.words.from }) })
    pieces.push(Quoted { words: outline.quote(item.words), is_picked: true })
    rest.from = item.words.to
  }

  pieces + [Quoted { words: outline.quote(rest) }]
}
