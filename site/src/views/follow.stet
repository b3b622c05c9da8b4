// The links of the clause at the center, as a drawing and then in the contract's own words.
import ../contract/contract { listed }
import ../contract/links { sentences_of }
import ../contract/neighbors
import ../correcting
import ../desk
import ../focus
import ./diagram { Diagram }
import ./order_card { Orders }
import ./parts { ClauseChip, LinkCard }

pub view Follow() {
  center = focus.center else return
  label = desk.contract.label(center)
  all = neighbors.of(desk.contract, center)
  orders = neighbors.orders_with(desk.contract, center)

  <nav id="panel-top" class="trail" aria-label="Clauses followed">
    if focus.trail.size == 1 {
      "Click a clause’s number to follow it, or marked words to correct them."
    } else {
      for i, clause in focus.trail key i {
        if i > 0 { <span aria-hidden="true">"›"</span> }
        <ClauseChip clause={clause}/>
      }
    }
  </nav>
  <Diagram center={center} all={all} has_order={not orders.is_empty()}/>
  <Links
    center={center}
    title="What prevails over {label}"
    links={neighbors.links_on(all, [:above])}
  />
  <Links center={center} title="What yields to {label}" links={neighbors.links_on(all, [:below])}/>
  <Orders title="Where {label} comes in the order" orders={orders} clauses={[center]}/>
  <Links
    center={center}
    title="Priorities of its subclauses"
    links={neighbors.links_within(desk.contract, center)}
  />
  <Links
    center={center}
    title="Mentions, which rank nothing"
    links={neighbors.links_on(all, [:mentioned, :mentioning])}
  />
  if not sentences_of(desk.contract.outline, center).is_empty() {
    <p class="missed">
      "Did the page miss something in {label}? "
      <button class="link" on.click={correcting.begin_adding(center)}>"Add a link"</button>
      " · "
      <button class="link" on.click={correcting.begin_adding_order(center)}>"Add an order"</button>
    </p>
  }
}

view Links(center: Int, title: Str, links: [Int]) {
  if not links.is_empty() {
    <section class="group" aria-label={title}>
      <h3>{title}</h3>
      for link in links {
        spared =
          neighbors.spared(desk.contract, link, center).map(it => "{desk.contract.label(it)}")
        <LinkCard link={link}>
          if not spared.is_empty() {
            <p>
              "It gave way, and doesn’t rank {desk.contract.label(center)} against {listed(spared)}."
            </p>
          }
          if desk.review.contradicts(link) {
            <p class="danger">"Other wording contradicts this. See Review."</p>
          }
        </LinkCard>
      }
    </section>
  }
}
