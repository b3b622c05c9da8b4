// Where the lawyer corrects an order of precedence, or adds one that the page missed.
import icons { Icon }
import extra/sortable { Sortable }
import widgets/dialog
import ../contract/order_form { Row }
import ../contract/precedence
import ../correcting { OrderCase }
import ../desk
import ./order_card { OrderQuote }
import ./reading_dialog { Clauses, SentenceChoice }

pub view OrderDialog(case: OrderCase) {
  var rows = order_form.rows_of(case.reading)
  var is_order = case.reading.is_order
  var sentence = 0
  live anchor = case.anchors[@sentence]
  live reading = order_form.reading_of(@rows, @is_order)
  live is_added = case.origin is none | some(:added)
  live is_too_short = @is_added and @reading.tiers.count(tier => not tier.is_empty()) < 2

  fn save() {
    if case.origin is none {
      desk.add_order(@anchor, @reading)
    } else {
      desk.correct_order(@anchor, @reading)
    }

    correcting.close()
  }

  fn forget() {
    desk.forget_order(@anchor)
    correcting.close()
  }

  <dialog.AlertDialog
    class="order-dialog stack"
    aria-labelledby="order-title"
    on.close={correcting.close()}
  >
    <h2 id="order-title">
      if case.origin is none {
        "Add an order to {@anchor.label}"
      } else {
        "How should this order be read?"
      }
    </h2>
    if case.origin is not none and desk.contract.order_at(@anchor) is some(order) {
      <OrderQuote order={order}/>
    } else {
      <SentenceChoice anchors={case.anchors} chosen={edit @sentence}/>
    }
    if not @is_added {
      <div class="segmented" role="group" aria-label="Effect">
        <button autofocus={@is_order} aria-pressed={@is_order} on.click={@is_order = true}>
          "It’s an order"
        </button>
        <button autofocus={not @is_order} aria-pressed={not @is_order} on.click={@is_order = false}>
          "It’s no order"
        </button>
      </div>
    }
    if @is_order { <Tiers rows={edit @rows} items={case.items}/> }
    <p class="preview {if @is_order { "ordered" } else { "mentions" }}" role="status">
      if @is_too_short {
        "Choose what at least two tiers have."
      } else {
        "{precedence.summary(@reading)}."
      }
    </p>
    <footer class="row">
      if case.origin == :added {
        <button class="ghost" on.click={forget()}>"Remove this order"</button>
      } else if case.origin is some(:corrected | :confirmed) {
        <button class="ghost" on.click={forget()}>"Back to the page’s reading"</button>
      }
      <button class="end" on.click={correcting.close()}>"Cancel"</button>
      <button class="primary" disabled={@is_too_short} on.click={save()}>
        if case.origin == :found and @reading == case.reading { "Confirm" } else { "Save reading" }
      </button>
    </footer>
  </dialog.AlertDialog>
}

view Tiers(edit rows: List<Row>, items: [Text]) {
  <p class="muted">"The highest tier is first. Drag one by its handle to move it."</p>
  <Sortable
    class="tier-rows"
    items={@rows}
    id={row => row.id}
    name={row => row.name(items)}
    label="Tiers"
    by_handle_only
    on.move={value.apply(edit @rows, row => row.id)}
  >
    view row(it) {
      at = @rows.find_where(row => row.id == it.id) else return
      <div class="tier-row">
        <header>
          <b>"Tier {at + 1}"</b>
          if it.words(items) is some(words) { <q>{words}</q> }
          <button
            class="ghost icon small"
            aria-label="Remove tier {at + 1}"
            on.click={@rows.retain(row => row.id != it.id)}
          >
            <Icon name={icons.x}/>
          </button>
        </header>
        <Clauses label="Has" name="Tier {at + 1} has" labels={edit @rows[at].names} offers_groups/>
        <Clauses label="Except" name="Tier {at + 1} excepts" labels={edit @rows[at].exceptions}/>
      </div>
    }
  </Sortable>
  <button class="small" on.click={order_form.add_row(edit @rows)}>
    <Icon name={icons.plus}/>"Add a tier"
  </button>
}
