// Writes the review list as plain text, to send to whoever is drafting.
import ../rules/chains { Step }
import ./contract { Contract, listed, summary }
import ./links { one_line }
import ./review { DeadEnd, Review, Rival }

pub fn circle_title(contract: Contract, circle: [Step]) -> Text {
  (circle + circle[..1]).map(step => "{contract.label(step.upper)}").join(" over ")
}

pub fn rivalry_note(contract: Contract, rival: Rival) -> Text {
  others = rival.against.map(link => listed(contract.links[link].reading.subjects))
  "Conflicts with {listed(others)}."
}

pub fn dead_end_note(contract: Contract, dead_end: DeadEnd) -> Text {
  match dead_end.missing {
    [] => "This leads to no clause but its own."
    [label] => running_item_note(contract, label) else "The contract has no {named(label)}."
    else => "The contract has none of {listed(dead_end.missing)}."
  }
}

// An "(a)" in the middle of a sentence isn't made a clause, but it would be wrong to call it
// absent.
fn running_item_note(contract: Contract, label: Str) -> Text? {
  (owner, some(item)) = label.cut_last('(') else return none
  if not contract.outline.words_of(try contract.outline.find(owner)).contains("({item}") {
    return none
  }

  "The ({item} in {owner} is in running text. To rank it, edit the text so that it begins a line."
}

fn named(label: Str) -> Text {
  if label.get(0) is some('0'..='9') { "clause {label}" } else { label }
}

pub fn write(contract: Contract, review: Review) -> Text {
  var parts: List<Text> = ["Review of priorities: {contract.outline.title()}"]
  if not review.rivals.is_empty() { parts.push("CLAUSES THAT EACH CLAIM TO OVERRIDE EVERYTHING") }
  for rival in review.rivals {
    parts.push(entry(contract, rival.link, rivalry_note(contract, rival)))
  }

  for circle in review.circles {
    parts.push("CIRCULAR PRIORITY: {circle_title(contract, circle)}")
    for step in circle { parts.push(entry(contract, step.wording, "")) }
  }

  if not review.dead_ends.is_empty() { parts.push("REFERENCES TO NOTHING") }
  for it in review.dead_ends {
    parts.push(entry(contract, it.link, dead_end_note(contract, it)))
  }

  if review.problem_count() == 0 {
    parts.push("No contradictions or references to nothing were found.")
  }

  if not review.unsure.is_empty() { parts.push("READINGS TO CHECK") }
  for it in review.unsure { parts.push(entry(contract, it.link, it.reason)) }

  parts.join("\n\n") + "\n"
}

fn entry(contract: Contract, link: Int, note: Str) -> Text {
  it = contract.links[link]
  origin = if it.origin == :found { "" } else { " ({it.origin.name} by hand)" }
  opening = it.reference.earlier_opening().map(extent => "{contract.outline.quote(extent)} … ")
  words = one_line("{opening else ""}{contract.outline.quote(it.reference.sentence)}")
  heading = "{summary(it.reading)}{origin}. {note}"
  "{heading.trim()}\n  {contract.label(it.reference.clause)}: “{words}”"
}
