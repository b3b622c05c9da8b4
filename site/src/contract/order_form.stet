// An order as it's edited, where a group such as "the Schedules" is chosen just as a clause is.
import unicode
import ../reading/groups { Group }
import ../reading/outline { Outline }
import ../reading/passages { OrderReading }
import ../reading/tier_names { TierReading }

// A tier, with an id that it keeps as it's moved.
pub data Row { key id: Int, names: List<Text> = [], exceptions: List<Text> = [], item: Int? = none }

pub fn rows_of(reading: OrderReading) -> List<Row> {
  List.filled_by(reading.tiers.size, id => {
    tier = reading.tiers[id]
    names = tier.groups.map(group => group.title()) + tier.labels
    Row { id, names, exceptions: tier.exceptions, item: tier.item }
  })
}

pub fn reading_of(rows: [Row], is_order: Bool) -> OrderReading {
  tiers = rows.map(row => TierReading {
    groups: row.names.filter_map(name => group_titled(name)),
    labels: row.names.filter(name => group_titled(name) is none),
    exceptions: row.exceptions,
    item: row.item,
  })

  OrderReading { tiers, is_order }
}

pub fn add_row(edit rows: List<Row>) {
  rows.push(Row { id: (rows.map(row => row.id).max() else 0) + 1 })
}

// The words that the tier came from, out of those of the order's `items`.
pub fn Row.words(self, items: [Text]) -> Text? { items.get(try @item) }

pub fn Row.name(self, items: [Text]) -> Text {
  @words(items) else if @names.is_empty() { "an empty tier" } else { @names.join(", ") }
}

pub fn group_titled(name: Str) -> Group? { Group.all.first_where(group => group.title() == name) }

pub fn description(group: Group) -> Text {
  if group == :body { "the clauses (the body of the contract)" } else { group.title() }
}

// The contract's groups that match what's typed.
pub fn groups_matching(outline: Outline, typed: Str) -> List<Group> {
  query = unicode.lower(typed.trim())
  Group.all.filter(group => {
    description(group).lower_ascii().contains(query) and not group.labels(outline).is_empty()
  })
}
