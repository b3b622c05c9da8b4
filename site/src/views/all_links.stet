// Every order and reference in the contract, to search, sort and correct.
import fields
import extra/data_table
import ../contract/contract { objects }
import ../contract/links { one_line }
import ../correcting
import ../desk
import ./order_card { Orders }
import ./overview { Overview }
import ./parts { ClauseChip, force_label, link_class }

data Row { link: Int, place: Int, clause: Text, words: Text, kind: Text, refers_to: Text }
Row is fields.Fields

const columns = [
  data_table.column("words", "Words", also_shows: ["clause"]),
  data_table.column("kind", "Read as", filter: true, also_shows: ["refers_to"]),
]

fn row_for(link: Int) -> Row {
  it = desk.contract.links[link]
  words = desk.contract.outline.quote(
    if it.origin == :added { it.reference.sentence } else { it.reference.phrase }
  )
  Row {
    link,
    place: it.reference.clause,
    clause: desk.contract.label(it.reference.clause),
    words: one_line(words),
    kind: force_label(it.reading.force),
    refers_to: objects(it.reading),
  }
}

pub view AllLinks() {
  live rows = List.filled_by(desk.contract.links.size, link => row_for(link))
  live table = data_table.table(@rows, row => "{row.link}", columns, is_paged: false)

  <Overview/>
  <div class="row">
    <data_table.Search table={@table} label="Search references"/>
    <data_table.Filter table={@table} field="kind"/>
  </div>
  <data_table.Table
    table={@table}
    label="References"
    class="references"
    empty="No references were found."
    cards={false}
  >
    view cell(row, field) {
      if field == "words" {
        <div class="written"><ClauseChip clause={row.place}/>" {row.words}"</div>
      } else {
        <ReadAs row={row}/>
      }
    }
  </data_table.Table>
  <Orders
    title="Orders of precedence"
    orders={List.filled_by(desk.contract.orders.size, order => order)}
  />
}

view ReadAs(row: Row) {
  reading = (desk.contract.links.get(row.link) else return).reading

  <button class="link read-as {link_class(row.link)}" on.click={correcting.begin(row.link)}>
    {contract.summary(reading)}
  </button>
}
