// Finds the schedules that one part of a clause takes out of an order in another. A clause's
// lettered items count as part of it.
import ./citations { merged }
import ./groups { group_of }
import ./labels { Here }
import ./outline { Extent, Outline }
import ./passages { Passage }
import ./reader
import ./sentences
import ./tier_names { TierReading }

pub fn applied(outline: Outline, found: [Passage]) -> List<Passage> {
  owners = found.map(it => Here { outline, clause: it.clause }.numbered_clause())
  List.filled_by(found.size, index => {
    var order = copy found[index], earlier = List<Text>(), saved = List<Text>()
    for other, it in found {
      if other == index or owners[other] != owners[index] { continue }

      named = it.reading.tiers.flat_map(tier => tier.labels)
      if other < index { earlier.extend(named) }

      // "Save that…" may open the sentence that it's an exception to.
      is_later = other > index or (it.whole == order.whole and not order.is_proviso)
      if it.is_proviso and is_later { saved.extend(named) }
    }

    if order.items.any(item => not item.others.is_empty()) {
      earlier.append(ranked_by_links(outline, found, owners[index], order.phrase))
    }

    for edit tier in order.reading.tiers {
      others = (tier.item.map(item => order.items[item].others) else [])
      ranked = earlier.filter(label => others.has(group_of(label)) and not tier.labels.has(label))
      except_schedules(outline, edit tier, ranked)
      except_schedules(outline, edit tier, saved)
    }

    order
  })
}

fn except_schedules(outline: Outline, edit tier: TierReading, labels: [Text]) {
  for label in labels {
    is_inside = tier.groups.has(group_of(label))
      or (tier.labels != [label] and tier.labels.any(outer => outline.is_in(label, outer)))
    if is_inside and group_of(label) != :body and outline.has(label) {
      tier.exceptions = merged(tier.exceptions, [label])
    }
  }
}

// What the clause's links rank by its number, before the words `phrase`.
fn ranked_by_links(outline: Outline, orders: [Passage], clause: Int, phrase: Extent) -> List<Text> {
  first = outline.paragraphs.first_where(it => it.clause == clause) else return []
  reader.read_extent(outline, orders, Extent { from: first.extent.from, to: phrase.from })
    .filter(it => it.reading.force != :mentions and it.phrase.to <= phrase.from)
    .flat_map(it => {
      tokens = sentences.split(outline.text, it.sentence).flat_map(words => words.tokens)
      (it.reading.subjects + it.reading.targets).filter(label => {
        label != outline.clauses[it.clause].label
          and tokens.any(token => labels.is_written_as(label, token))
      })
    })
}
