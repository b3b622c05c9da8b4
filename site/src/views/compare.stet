// Which of two clauses prevails, and the chain of wording that says so.
import icons { Icon }
import ../contract/comparison { Difference }
import ../contract/contract { listed }
import ../desk
import ../focus
import ../rules/chains { Chain }
import ../rules/fallback
import ./ladder { Ladder }
import ./order_card { Orders }
import ./parts { ClauseChip, LinkCard }
import ./picker { ClausePicker }

pub view Compare() {
  <div id="panel-top" class="pickers">
    <ClausePicker label="First clause" chosen={focus.first} on.pick={focus.choose_first(value)}/>
    <span class="muted">"against"</span>
    <ClausePicker label="Second clause" chosen={focus.second} on.pick={focus.choose_second(value)}/>
  </div>
  match (focus.first, focus.second) {
    (some(first), some(second)) if first != second => <Outcome first={first} second={second}/>
    (some(_), some(_)) => <p class="empty">
      "That’s the same clause twice. Choose two different ones."
    </p>
    else => <div class="empty">
      <Icon name={icons.scale}/>
      <p>"Choose two clauses to see which prevails, and the chain of wording that says so."</p>
    </div>
  }
}

view Outcome(first: Int, second: Int) {
  (one, other) = (desk.contract.label(first), desk.contract.label(second))

  match fallback.rule(desk.contract.ranking, desk.contract.tierings, first, second) {
    :by_chain(upper, lower, chain, against) => <Prevails
      upper={upper}
      lower={lower}
      chain={chain}
      against={against}
    />
    :by_orders(upper, lower, orders) => {
      <Verdict tone="settled" title={prevailing(upper, lower)}>
        "This rests on {cited(orders)}. No chain of links ranks these two."
      </Verdict>
      <Orders title="What the order says" orders={orders} clauses={[upper, lower]}/>
    }
    :orders_conflict(down, up) => {
      <Verdict tone="conflict" title="{one} and {other} conflict">
        "This rests on orders of precedence that rank them opposite ways. No chain of links ranks these two."
      </Verdict>
      <Orders title="For {one}" orders={down} clauses={[first, second]}/>
      <Orders title="For {other}" orders={up} clauses={[first, second]}/>
    }
    :chains_conflict(down, up) => {
      <Verdict tone="conflict" title="{one} and {other} conflict">
        "The wording puts each above the other, so it doesn’t settle which prevails."
      </Verdict>
      <section class="group"><h3>"For {one}"</h3><Ladder chain={down}/></section>
      <section class="group"><h3>"For {other}"</h3><Ladder chain={up}/></section>
    }
    :unranked => <Verdict tone="mentions" title="Nothing ranks {one} against {other}">
      "No chain of wording, as it’s read here, leads from either to the other."
      if desk.contract.orders.any(order => order.reading.is_order) {
        " No order of precedence has them in different tiers."
      }
    </Verdict>
  }
  <GivenWay first={first} second={second}/>
  <Differences first={first} second={second}/>
  <Asides first={first} second={second}/>
  <section class="group">
    <h3>"The two clauses"</h3>
    <div class="both"><ClauseText clause={first}/><ClauseText clause={second}/></div>
  </section>
}

view ClauseText(clause: Int) {
  outline = desk.contract.outline
  parts = (desk.contract.spans.get(clause) else return).end - clause - 1

  <div>
    <ClauseChip clause={clause}/>" "<b>{outline.clauses[clause].heading}</b>
    for i, paragraph in outline.paragraphs key i {
      if paragraph.clause == clause { <p>{outline.quote(paragraph.extent)}</p> }
    }
    if parts > 0 {
      <small class="muted">"It has {parts.with_noun("subclause")}."</small>
    }
  </div>
}

fn prevailing(upper: Int, lower: Int) -> Text {
  "{desk.contract.label(upper)} prevails over {desk.contract.label(lower)}"
}

fn cited(orders: [Int]) -> Text {
  places = orders.map(order => "{desk.contract.label(desk.contract.orders[order].passage.clause)}")
  "the {if orders.size == 1 { "order" } else { "orders" }} of precedence in {listed(Set.of(places).keys())}"
}

view Prevails(upper: Int, lower: Int, chain: Chain, against: [Int]) {
  is_contested = chain.any(step => comparison.is_contested(desk.contract, step))

  <Verdict tone="settled" title={prevailing(upper, lower)}>
    if chain.size == 1 {
      "The wording says so directly."
    } else {
      "It takes a chain of {chain.size} steps."
    }
    if not against.is_empty() {
      " That departs from {cited(against)}, and an order is only the fallback."
    }
    if is_contested {
      " The chain passes through a conflict, so check it with care."
    }
  </Verdict>
  <section class="group"><Ladder chain={chain} notes_contests/></section>
  <Orders title="The order that it departs from" orders={against} clauses={[upper, lower]}/>
}

view Verdict(tone: Literal, title: Str, children: view()) {
  <div class="verdict {tone}" role="status"><h2>{title}</h2><p>children()</p></div>
}

view GivenWay(first: Int, second: Int) {
  links = comparison.given_way(desk.contract, first, second)
  (one, other) = (desk.contract.label(first), desk.contract.label(second))

  if not links.is_empty() {
    <section class="group given-way">
      <h3>"General wording that gave way"</h3>
      for link in links {
        <LinkCard link={link}>
          <p>"This gave way between {one} and {other}, rather than make a circle."</p>
        </LinkCard>
      }
    </section>
  }
}

view Differences(first: Int, second: Int) {
  found = comparison.differences(desk.contract, first, second)

  if not found.is_empty() {
    <section class="group differences">
      <h3>"Subclauses that rank differently"</h3>
      for i, it in found key i {
        <button class="link" on.click={focus.compare(it.first, it.second)}>{describe(it)}</button>
      }
    </section>
  }
}

fn describe(difference: Difference) -> Text {
  (one, other) = (desk.contract.label(difference.first), desk.contract.label(difference.second))
  match difference.standing {
    :prevails => "{other} prevails over {one}"
    :yields => "{one} prevails over {other}"
    :conflict => "{one} and {other} conflict"
    :unranked => "Nothing ranks {one} against {other}"
  }
}

view Asides(first: Int, second: Int) {
  links = comparison.asides(desk.contract, first, second)

  if not links.is_empty() {
    <section class="group asides">
      <h3>"Wording that doesn’t rank these two"</h3>
      for link in links {
        <LinkCard link={link}>
          <p>
            if desk.contract.links[link].reading.force == :mentions {
              "A mere mention never establishes priority."
            } else {
              "One of the two is expressly excepted."
            }
          </p>
        </LinkCard>
      }
    </section>
  }
}
