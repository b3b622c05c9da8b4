// Small pieces that several views share.
import icons { Icon }
import ../contract/contract
import ../correcting
import ../desk
import ../focus
import ../reading/outline { Extent }
import ../rules/priority { Force }

pub table force_class(force: Force) -> Literal {
  :yields    => "yields"
  :overrides => "overrides"
  :mentions  => "mentions"
}

pub table force_label(force: Force) -> Str {
  :yields    => "Yields to"
  :overrides => "Overrides"
  :mentions  => "Only mentions"
}

// A link that leads to a missing clause is marked as that, whatever its force.
pub fn link_class(link: Int) -> Literal {
  is_broken = not desk.review.missing_from(link).is_empty()
  if is_broken { "broken" } else { force_class(desk.contract.links[link].reading.force) }
}

pub view ClauseChip(clause: Int) {
  label = (desk.contract.outline.clauses.get(clause) else return).label

  <button
    class="tag plain"
    aria-label="Go to {label}"
    data-tip={desk.contract.outline.caption(clause)}
    on.click={focus.follow(clause)}
  >
    {label}
  </button>
}

// A link's whole sentence, exactly as it's written, with the words that matter marked.
pub view Quote(link: Int) {
  it = desk.contract.links.get(link) else return
  (sentence, phrase) = (it.reference.sentence, it.reference.phrase)
  outline = desk.contract.outline

  <blockquote>
    if it.reference.earlier_opening() is some(opening) { "{outline.quote(opening)} … " }
    {outline.quote(Extent { from: sentence.from, to: phrase.from })}
    if phrase.from < phrase.to {
      <span class="words {link_class(link)}">{outline.quote(phrase)}</span>
    }
    {outline.quote(Extent { from: phrase.to, to: sentence.to })}
  </blockquote>
}

// What a link is read as, the words that it rests on, and then any remarks.
pub view LinkCard(link: Int, children: view()) {
  it = desk.contract.links.get(link) else return

  <div class="link-card {force_class(it.reading.force)}">
    <div class="card-top">
      <strong>{contract.summary(it.reading)}</strong>
      if it.origin != :found { <span class="badge">{it.origin.label}</span> }
      <span class="source">"in " <ClauseChip clause={it.reference.clause}/></span>
      <button
        class="ghost small"
        aria-label="Correct {contract.summary(it.reading)}"
        on.click={correcting.begin(link)}
      >
        <Icon name={icons.pencil}/>"Correct"
      </button>
    </div>
    <Quote link={link}/>
    children()
  </div>
}
