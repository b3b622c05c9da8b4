// The contract itself, with its references marked.
import ../contract/contract
import ../contract/pieces { Block }
import ../desk
import ./parts { force_class }

pub view Paper() {
  live blocks = pieces.blocks(desk.contract)

  <article class="paper" aria-label="Contract">
    <header>
      <h2>{desk.contract.outline.title()}</h2>
      for i, line in desk.contract.outline.front key i {
        if i > 0 { <p>{desk.contract.outline.quote(line)}</p> }
      }
    </header>
    <p class="legend">
      <span class="words yields">"yields"</span>
      <span class="words overrides">"overrides"</span>
      <span class="words mentions">"only mentions"</span>
      <span class="words broken">"refers to nothing"</span>
    </p>
    for i, block in @blocks key i { <ClauseBlock block={block}/> }
  </article>
}

view ClauseBlock(block: Block) {
  index = block.paragraph.clause
  clause = desk.contract.outline.clauses.get(index) else return

  <div
    class="block"
    class.top={clause.depth == 0 and block.paragraph.is_first}
    style.--depth="{clause.depth}"
  >
    if block.paragraph.is_first { <span class="clause-number">{clause.number}</span> }
    <p>
      if block.paragraph.is_first and not clause.heading.is_empty() { <b>"{clause.heading} "</b> }
      for i, piece in block.pieces key i {
        if piece.link is some(link) {
          <Marked link={link} words={piece.words}/>
        } else {
          {piece.words}
        }
      }
    </p>
  </div>
}

view Marked(link: Int, words: Str) {
  reading = (desk.contract.links.get(link) else return).reading

  <span
    class="words {force_class(reading.force)}"
    class.broken={not desk.review.missing_from(link).is_empty()}
    data-tip={contract.summary(reading)}
  >
    {words}
  </span>
}
