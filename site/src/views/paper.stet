// The contract itself, with its references and orders marked.
import ../contract/contract
import ../contract/pieces { Block }
import ../contract/precedence
import ../correcting
import ../desk
import ../focus
import ../rules/standings { Standing }
import ../screen
import ./parts { link_class }

pub view Paper() {
  live blocks = pieces.blocks(desk.contract)

  // On a phone the contract is a tab, which should open where its reader was.
  task return_to_center {
    if screen.room == :narrow and focus.trail.size > 1 and focus.center is some(clause) {
      Window.scroll_to("clause-{clause}")
    }
  }

  <div id="paper" class="paper-pane">
    <article class="paper" aria-label="Contract">
      <header>
        <h2>{desk.contract.outline.title()}</h2>
        for i, line in desk.contract.outline.front key i {
          if i > 0 { <p>{desk.contract.outline.quote(line)}</p> }
        }
      </header>
      <p class="legend">
        <span class="words yields">"yields"</span>
        <span class="words overrides">"overrides"</span>
        <span class="words mentions">"only mentions"</span>
        <span class="words ordered">"order of precedence"</span>
        <span class="words broken">"refers to nothing"</span>
      </p>
      for i, block in @blocks key i { <ClauseBlock block={block}/> }
    </article>
  </div>
}

view ClauseBlock(block: Block) {
  index = block.paragraph.clause
  clause = desk.contract.outline.clauses.get(index) else return
  is_first = block.paragraph.is_first

  <div
    class="block"
    class.top={clause.depth == 0 and is_first}
    class.central={focus.is_chosen(index)}
    style.--depth="{clause.depth}"
  >
    if is_first {
      <button
        id="clause-{index}"
        class="clause-number plain"
        aria-label="Follow {clause.label}"
        aria-current={if focus.center == index { some("true") } else { none }}
        on.click={focus.follow(index)}
      >
        {clause.number}
      </button>
    }
    <p>
      if is_first and not clause.heading.is_empty() { <b>"{clause.heading} "</b> }
      for i, piece in block.pieces key i {
        if piece.link is some(link) {
          <MarkedLink link={link} words={piece.words}/>
        } else if piece.order is some(order) {
          <MarkedOrder order={order} tiers={piece.tiers} words={piece.words}/>
        } else {
          {piece.words}
        }
      }
    </p>
    if is_first and focus.tab is :contract | :follow { <StandingNote clause={index}/> }
  </div>
}

const longest_in_margin = 6

// Says in the margin how a clause stands against the central one, and leads to the reason.
view StandingNote(clause: Int) {
  center = focus.center else return
  rank = focus.around.get(clause) else return
  (tone, sign, verb) = note_for(rank.standing) else return
  ground = if rank.is_by_order { ", by order" } else { "" }
  (own, other) = (desk.contract.label(clause), desk.contract.label(center))

  <button
    class="standing plain {tone}"
    class.by-order={rank.is_by_order}
    aria-label="Why {own} {verb} {other}{ground}"
    data-tip="See why {own} {verb} {other}{ground}"
    on.click={focus.compare(clause, center)}
  >
    if other.size <= longest_in_margin { "{sign} {other}" } else { "{sign} it" }
    if rank.is_by_order { " " <small>"by order"</small> }
  </button>
}

table note_for(standing: Standing) -> (Literal, Str, Str)? {
  :prevails => ("overrides", "▲ over", "prevails over")
  :yields   => ("yields", "▼ under", "yields to")
  :conflict => ("conflict", "◆ against", "conflicts with")
  :unranked => none
}

view MarkedLink(link: Int, words: Str) {
  said = contract.summary((desk.contract.links.get(link) else return).reading)

  <Marked
    words={words}
    tone={link_class(link)}
    tip={said}
    added={said}
    on.open={correcting.begin(link)}
  />
}

view MarkedOrder(order: Int, tiers: [Int], words: Str) {
  reading = (desk.contract.orders.get(order) else return).reading
  is_broken = desk.review.gaps.any(gap => gap.order == order and tiers.has(gap.tier))
  tone: Literal = if is_broken {
    "broken"
  } else if reading.is_order {
    "ordered"
  } else {
    "mentions"
  }

  <Marked
    words={words}
    tone={tone}
    tip={precedence.summary(reading)}
    added="order"
    on.open={correcting.begin_order(order)}
  />
}

// A real button can't break across lines, so this is a span that acts as one. What was added by
// hand has no words of its own.
view Marked(words: Str, tone: Literal, tip: Str, added: Str, on.open) {
  <span
    class="words {tone}"
    class.added={words.is_empty()}
    role="button"
    tabindex="0"
    data-tip="{tip}. Click to correct."
    on.click={on.open()}
    on.keydown.enter.prevent={on.open()}
    on.keydown.space.prevent={on.open()}
  >
    if words.is_empty() { "added: {added}" } else { {words} }
  </span>
}
