import ./orders
import ./outline { Extent }
import ./parser
import ./sentences { Sentence }
import ./tier_names { TierReading }

pub fn sentences_in(text: Str) -> List<Sentence> {
  sentences.split(text, Extent { from: 0, to: text.size })
}

// Spells out a tier, with its exceptions after a minus.
pub fn spelled(tier: TierReading) -> Text {
  (tier.groups.map(it => "{it.plural}") + tier.labels + tier.exceptions.map(it => "-{it}")).join(
    ", "
  )
}

// Gives each order's tiers, highest first, with a question mark if it's a reading to check.
pub fn orders_in(text: Str) -> List<Text> {
  orders.read(parser.parse(text)).map(it => {
    tiers = it.reading.tiers.map(tier => spelled(tier)).join(" > ")
    if it.doubt is none { tiers } else { "{tiers}?" }
  })
}
