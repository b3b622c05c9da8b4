// An order of precedence in the contract's own words, and the tiers that it's read as.
import icons { Icon }
import ../contract/pieces
import ../contract/precedence { tier_summary }
import ../correcting
import ../desk
import ./parts { ClauseChip }

// The whole order, exactly as it's written, with the words of the `picked` tiers marked.
pub view OrderQuote(order: Int, picked: [Int] = []) {
  it = desk.contract.orders.get(order) else return

  <blockquote>
    for i, piece in pieces.of_order(desk.contract.outline, it, picked) key i {
      if piece.is_picked { <span class="words ordered">{piece.words}</span> } else { {piece.words} }
    }
  </blockquote>
}

// These `tiers` are picked out, and so are those that have these `clauses`.
pub view OrderCard(order: Int, clauses: [Int] = [], tiers: [Int] = [], children: view()) {
  it = desk.contract.orders.get(order) else return
  tiering = desk.contract.tierings[order]
  picked = tiers + clauses.filter_map(clause => tiering.place(clause))

  <div class="link-card order-card ordered">
    <div class="card-top">
      <strong>
        if it.reading.is_order { "Order of precedence" } else { "No order" }
      </strong>
      if it.origin != :found { <span class="badge">{it.origin.label}</span> }
      <span class="source">"in " <ClauseChip clause={it.passage.clause}/></span>
      <button
        class="ghost small"
        aria-label="Correct the order in {desk.contract.label(it.passage.clause)}"
        on.click={correcting.begin_order(order)}
      >
        <Icon name={icons.pencil}/>"Correct"
      </button>
    </div>
    <OrderQuote order={order} picked={picked}/>
    if it.reading.is_order {
      <ol class="tiers" aria-label="Tiers, highest first">
        for place, tier in it.reading.tiers key place {
          <li class.picked={picked.has(place)} class.muted={tier.is_empty()}>
            <span>{tier_summary(tier)}</span>
            for i, clause in clauses key i {
              if tiering.place(clause) == place { <ClauseChip clause={clause}/> }
            }
          </li>
        }
      </ol>
    }
    children()
  </div>
}

pub view Orders(title: Str, orders: [Int], clauses: [Int] = []) {
  if not orders.is_empty() {
    <section class="group" aria-label={title}>
      <h3>{title}</h3>
      for order in orders {
        <OrderCard order={order} clauses={clauses}>
          if desk.review.clashing().has(order) {
            <p class="danger">"Another order ranks some clauses the opposite way. See Review."</p>
          }
        </OrderCard>
      }
    </section>
  }
}
