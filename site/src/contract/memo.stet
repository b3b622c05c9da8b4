// Writes the review list as plain text, to send to whoever is drafting.
import ../rules/chains { Step }
import ../rules/clashes { Clash, Departure }
import ./contract { Contract, listed, summary }
import ./links { Origin, one_line }
import ./precedence
import ./review { Review, Rival }

pub fn circle_title(contract: Contract, circle: [Step]) -> Text {
  (circle + circle[..1]).map(step => "{contract.label(step.upper)}").join(" over ")
}

pub fn rivalry_note(contract: Contract, rival: Rival) -> Text {
  others = rival.against.map(link => listed(contract.links[link].reading.subjects))
  "Conflicts with {listed(others)}."
}

pub fn clash_note(contract: Contract, clash: Clash) -> Text {
  (upper, lower) = (named(contract.label(clash.upper)), named(contract.label(clash.lower)))
  "For example, the first puts {upper} above {lower}, and the second does the opposite."
}

pub fn departure_note(contract: Contract, departure: Departure) -> Text {
  (upper, lower) = (contract.label(departure.step.upper), contract.label(departure.step.lower))
  source = contract.label(contract.orders[departure.order].passage.clause)
  "This puts {upper} above {lower}, which the order in {source} has in a higher tier."
}

pub fn dead_end_note(contract: Contract, missing: [Text]) -> Text {
  match missing {
    [] => "This leads to no clause but its own."
    [label] => running_item_note(contract, label) else "The contract has no {named(label)}."
    else => "The contract has none of {listed(missing)}."
  }
}

// An "(a)" in the middle of a sentence isn't made a clause, but it would be wrong to call it
// absent.
fn running_item_note(contract: Contract, label: Str) -> Text? {
  (owner, some(item)) = label.cut_last('(') else return none
  if not contract.outline.words_of(try contract.outline.find(owner)).contains("({item}") {
    return none
  }

  "The ({item} in {owner} is in running text. To rank it, edit the text so that it begins a line."
}

fn named(label: Str) -> Text {
  if label.get(0) is some('0'..='9') { "clause {label}" } else { label }
}

pub fn write(contract: Contract, review: Review) -> Text {
  var parts: List<Text> = ["Review of priorities: {contract.outline.title()}"]
  if not review.rivals.is_empty() { parts.push("CLAUSES THAT EACH CLAIM TO OVERRIDE EVERYTHING") }
  for rival in review.rivals {
    parts.push(entry(contract, rival.link, rivalry_note(contract, rival)))
  }

  for circle in review.circles {
    parts.push("CIRCULAR PRIORITY: {circle_title(contract, circle)}")
    for step in circle { parts.push(entry(contract, step.wording, "")) }
  }

  for clash in review.clashes {
    parts.push("ORDERS OF PRECEDENCE THAT CONFLICT: {clash_note(contract, clash)}")
    for order in [clash.first, clash.second] { parts.push(order_entry(contract, order, "")) }
  }

  if review.dead_ends.size + review.gaps.size > 0 { parts.push("REFERENCES TO NOTHING") }
  for it in review.dead_ends {
    parts.push(entry(contract, it.link, dead_end_note(contract, it.missing)))
  }

  for it in review.gaps {
    parts.push(order_entry(contract, it.order, dead_end_note(contract, it.missing)))
  }

  if review.problem_count() == 0 {
    parts.push("No contradictions or references to nothing were found.")
  }

  if review.doubt_count() > 0 { parts.push("READINGS TO CHECK") }
  for it in review.unsure { parts.push(entry(contract, it.link, it.reason)) }
  for it in review.unsure_orders { parts.push(order_entry(contract, it.order, it.reason)) }

  if not review.departures.is_empty() { parts.push("DEPARTURES FROM THE ORDER") }
  for it in review.departures {
    parts.push(entry(contract, it.step.wording, departure_note(contract, it)))
  }

  parts.join("\n\n") + "\n"
}

fn entry(contract: Contract, link: Int, note: Str) -> Text {
  it = contract.links[link]
  opening = it.reference.earlier_opening().map(extent => "{contract.outline.quote(extent)} … ")
  words = "{opening else ""}{contract.outline.quote(it.reference.sentence)}"
  laid_out(summary(it.reading), it.origin, note, contract.label(it.reference.clause), words)
}

fn order_entry(contract: Contract, order: Int, note: Str) -> Text {
  it = contract.orders[order]
  words = contract.outline.quote(it.passage.whole)
  laid_out(
    precedence.summary(it.reading),
    it.origin,
    note,
    contract.label(it.passage.clause),
    words,
  )
}

fn laid_out(reading: Str, origin: Origin, note: Str, label: Str, words: Str) -> Text {
  by_hand = if origin == :found { "" } else { " ({origin.name} by hand)" }
  heading = "{reading}{by_hand}. {note}"
  "{heading.trim()}\n  {label}: “{one_line(words)}”"
}
