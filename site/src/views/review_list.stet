// The review list: contradictions first, then references to nothing, then doubtful readings, and
// last the departures from an order.
import browser
import icons { Icon }
import ../contract/contract { summary }
import ../contract/corrections { Anchor }
import ../contract/memo
import ../contract/precedence
import ../desk
import ./ladder { Ladder }
import ./order_card { OrderCard }
import ./parts { LinkCard }

pub view ReviewList() {
  count = desk.review.problem_count()

  <header class="review-top">
    <h2>
      if desk.review.is_clear() {
        "Nothing to settle"
      } else if count == 0 {
        "{desk.review.doubt_count().with_noun("reading")} to check"
      } else {
        "{count.with_noun("thing")} to settle"
      }
    </h2>
    <button class="small" on.click={download()}>
      <Icon name={icons.download}/>"Download as a memo"
    </button>
  </header>
  if desk.review.is_clear() {
    <p class="alert success">
      "Among the {what_was_found()} found, no priorities contradict each other, and none leads to a missing clause."
    </p>
  }
  <Stranded/>
  <Rivals/>
  for i, circle in desk.review.circles key i {
    <Finding
      name="circle"
      title="Circular priority"
      detail={memo.circle_title(desk.contract, circle)}
    >
      <Ladder chain={circle}/>
    </Finding>
  }
  <Clashes/>
  <DeadEnds/>
  <Doubts/>
  <Departures/>
}

fn what_was_found() -> Text {
  links = desk.contract.links.size.with_noun("reference")
  orders = desk.contract.orders.count(order => order.reading.is_order)
  if orders == 0 { links } else { "{links} and {orders.with_noun("order")}" }
}

fn download() {
  Files.download(File([memo.write(desk.contract, desk.review)], "priority-review.txt"))
}

view Finding(name: Literal, title: Str, detail: Str, children: view()) {
  <section class="group finding {name}">
    <hgroup><h3>{title}</h3><p>{detail}</p></hgroup>
    children()
  </section>
}

view Stranded() {
  if desk.contract.stranded_count() > 0 {
    <Finding
      name="stranded"
      title="Corrections that no longer apply"
      detail="Their words were changed, or the page now reads or numbers them differently."
    >
      for i, it in desk.contract.stranded key i {
        <StrandedCard
          reading={summary(it.reading)}
          anchor={it.anchor}
          on.dismiss={desk.forget(it.anchor)}
        />
      }
      for i, it in desk.contract.stranded_orders key i {
        <StrandedCard
          reading={precedence.summary(it.reading)}
          anchor={it.anchor}
          on.dismiss={desk.forget_order(it.anchor)}
        />
      }
    </Finding>
  }
}

view StrandedCard(reading: Str, anchor: Anchor, on.dismiss) {
  <div class="link-card mentions">
    <div class="card-top">
      <strong>{reading}</strong>
      <span class="source">"in {anchor.label}"</span>
      <button class="ghost small" aria-label="Dismiss {reading}" on.click={on.dismiss()}>
        "Dismiss"
      </button>
    </div>
    <blockquote>{anchor.sentence}</blockquote>
  </div>
}

view Rivals() {
  if not desk.review.rivals.is_empty() {
    <Finding name="rivals" title="Conflict" detail="Each of these claims to override everything.">
      for rival in desk.review.rivals key rival.link {
        <LinkCard link={rival.link}>
          <p class="danger">{memo.rivalry_note(desk.contract, rival)}</p>
        </LinkCard>
      }
    </Finding>
  }
}

view Clashes() {
  for i, it in desk.review.clashes key i {
    <Finding name="clash" title="Orders that conflict" detail={memo.clash_note(desk.contract, it)}>
      <OrderCard order={it.first} clauses={[it.upper, it.lower]}/>
      <OrderCard order={it.second} clauses={[it.upper, it.lower]}/>
    </Finding>
  }
}

view DeadEnds() {
  if desk.review.dead_ends.size + desk.review.gaps.size > 0 {
    <Finding
      name="dead-ends"
      title="References to nothing"
      detail="Renumbering often leaves these behind."
    >
      for it in desk.review.dead_ends key it.link {
        <LinkCard link={it.link}>
          <p class="danger">{memo.dead_end_note(desk.contract, it.missing)}</p>
        </LinkCard>
      }
      for i, it in desk.review.gaps key i {
        <OrderCard order={it.order} tiers={[it.tier]}>
          <p class="danger">{memo.dead_end_note(desk.contract, it.missing)}</p>
        </OrderCard>
      }
    </Finding>
  }
}

view Doubts() {
  if desk.review.doubt_count() > 0 {
    <Finding name="doubts" title="Readings to check" detail="The page is unsure of these.">
      for it in desk.review.unsure key it.link {
        link = desk.contract.links.get(it.link) else continue
        <LinkCard link={it.link}>
          <p>{it.reason}</p>
          <Confirm
            reading={summary(link.reading)}
            on.confirm={desk.correct(link.anchor, link.reading)}
          />
        </LinkCard>
      }
      for it in desk.review.unsure_orders key it.order {
        order = desk.contract.orders.get(it.order) else continue
        <OrderCard order={it.order}>
          <p>{it.reason}</p>
          <Confirm
            reading={precedence.summary(order.reading)}
            on.confirm={desk.correct_order(order.anchor, order.reading)}
          />
        </OrderCard>
      }
    </Finding>
  }
}

view Confirm(reading: Str, on.confirm) {
  <button class="small agree" aria-label="Confirm {reading}" on.click={on.confirm()}>
    <Icon name={icons.check}/>"Confirm"
  </button>
}

view Departures() {
  if not desk.review.departures.is_empty() {
    <Finding
      name="departures"
      title="Departures from the order"
      detail="These may be deliberate, so they aren’t counted as things to settle."
    >
      for it in desk.review.departures key it.step.wording {
        <LinkCard link={it.step.wording}><p>{memo.departure_note(desk.contract, it)}</p></LinkCard>
      }
    </Finding>
  }
}
