// The review list: contradictions first, then references to nothing, then doubtful readings.
import browser
import icons { Icon }
import ../contract/contract { summary }
import ../contract/memo
import ../desk
import ./ladder { Ladder }
import ./parts { LinkCard }

pub view ReviewList() {
  count = desk.review.problem_count()

  <header class="review-top">
    <h2>
      if desk.review.is_clear() {
        "Nothing to settle"
      } else if count == 0 {
        "{desk.review.unsure.size.with_noun("reading")} to check"
      } else {
        "{count.with_noun("thing")} to settle"
      }
    </h2>
    <button class="small" on.click={download()}>
      <Icon name={icons.download}/>"Download as a memo"
    </button>
  </header>
  if desk.review.is_clear() {
    <p class="alert success">
      "Among the {desk.contract.links.size.with_noun("reference")} found, no priorities contradict each other, and none leads to a missing clause."
    </p>
  }
  <Stranded/>
  <Rivals/>
  for i, circle in desk.review.circles key i {
    <Finding
      name="circle"
      title="Circular priority"
      detail={memo.circle_title(desk.contract, circle)}
    >
      <Ladder chain={circle}/>
    </Finding>
  }
  <DeadEnds/>
  <Doubts/>
}

fn download() {
  Files.download(File([memo.write(desk.contract, desk.review)], "priority-review.txt"))
}

view Finding(name: Literal, title: Str, detail: Str, children: view()) {
  <section class="group finding {name}">
    <hgroup><h3>{title}</h3><p>{detail}</p></hgroup>
    children()
  </section>
}

view Stranded() {
  if not desk.contract.stranded.is_empty() {
    <Finding
      name="stranded"
      title="Corrections that no longer apply"
      detail="Their words were changed, or the page now reads or numbers them differently."
    >
      for i, it in desk.contract.stranded key i {
        <div class="link-card mentions">
          <div class="card-top">
            <strong>{summary(it.reading)}</strong>
            <span class="source">"in {it.anchor.label}"</span>
            <button
              class="ghost small"
              aria-label="Dismiss {summary(it.reading)}"
              on.click={desk.forget(it.anchor)}
            >
              "Dismiss"
            </button>
          </div>
          <blockquote>{it.anchor.sentence}</blockquote>
        </div>
      }
    </Finding>
  }
}

view Rivals() {
  if not desk.review.rivals.is_empty() {
    <Finding name="rivals" title="Conflict" detail="Each of these claims to override everything.">
      for rival in desk.review.rivals key rival.link {
        <LinkCard link={rival.link}>
          <p class="danger">{memo.rivalry_note(desk.contract, rival)}</p>
        </LinkCard>
      }
    </Finding>
  }
}

view DeadEnds() {
  if not desk.review.dead_ends.is_empty() {
    <Finding
      name="dead-ends"
      title="References to nothing"
      detail="Renumbering often leaves these behind."
    >
      for it in desk.review.dead_ends key it.link {
        <LinkCard link={it.link}>
          <p class="danger">{memo.dead_end_note(desk.contract, it)}</p>
        </LinkCard>
      }
    </Finding>
  }
}

view Doubts() {
  if not desk.review.unsure.is_empty() {
    <Finding name="doubts" title="Readings to check" detail="The page is unsure of these.">
      for it in desk.review.unsure key it.link {
        link = desk.contract.links.get(it.link) else continue
        <LinkCard link={it.link}>
          <p>{it.reason}</p>
          <button
            class="small agree"
            aria-label="Confirm {summary(link.reading)}"
            on.click={desk.correct(link.anchor, link.reading)}
          >
            <Icon name={icons.check}/>"Confirm"
          </button>
        </LinkCard>
      }
    </Finding>
  }
}
