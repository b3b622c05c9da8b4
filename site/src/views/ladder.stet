// A chain of wording, drawn from the clause that prevails down to the one that yields.
import ../contract/comparison
import ../desk
import ../rules/chains { Step }
import ./parts { ClauseChip, LinkCard }

// In a conflict every step is contested, so there's no need to say so of each.
pub view Ladder(chain: [Step], notes_contests: Bool = false) {
  top = chain.first() else return

  <ol class="ladder">
    <Rung clause={top.upper}/>
    for i, step in chain key i {
      <li class="step">
        <LinkCard link={step.wording}>
          for note in comparison.inclusions(desk.contract, step) { <p>{note}</p> }
          if notes_contests and comparison.is_contested(desk.contract, step) {
            <p class="danger">
              "This step is contested: other wording ranks these two the other way."
            </p>
          }
        </LinkCard>
      </li>
      <Rung clause={step.lower}/>
    }
  </ol>
}

view Rung(clause: Int) {
  <li class="rung">
    <ClauseChip clause={clause}/><span>{desk.contract.outline.caption(clause)}</span>
  </li>
}
