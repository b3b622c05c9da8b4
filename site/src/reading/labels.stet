// Works out which clause a number means, from where it's written.
import ./numbers
import ./outline { Outline }
import ./sentences { Token }

// The clause whose words are being read.
pub data Here { outline: read Outline, clause: Int }

pub fn Here.label(self) -> Str { @outline.clauses[@clause].label }

fn Here.lineage(self) -> List<Text> {
  @outline.lineage(@clause).map(clause => @outline.clauses[clause].label)
}

pub fn Here.is_within(self, label: Str) -> Bool { @lineage().has(label) }

pub fn Here.schedule(self) -> Text? { @lineage().last_where(label => not label[0].is_digit()) }

// What "this clause" means in 9.1(a), which is 9.1.
pub fn Here.numbered(self) -> Text {
  @lineage().first_where(label => not label.ends_with(")")) else @label()
}

// What "this Article" means in 9.1(a), which is 9.
pub fn Here.outermost(self) -> Text {
  @lineage().last_where(label => label != @schedule()) else @label()
}

// What "the foregoing" most likely means: the clause before this one at the same level.
pub fn Here.previous(self) -> Text? {
  for clause in @outline.lineage(@clause) {
    parent = @outline.clauses[clause].parent
    earlier = @outline.clauses[..clause].last_where(other => other.parent == parent)
    if earlier is some(found) { return found.label }
  }

  none
}

// In a schedule, "paragraph 2" is one of the schedule's own, and "clause 2" is the contract's.
pub fn Here.label_of_number(self, number: Str, is_paragraph: Bool) -> Text {
  local = numbers.paragraph_label(@schedule() else return number, number)
  is_only_local = @outline.find(number) is none and @outline.find(local) is not none
  if is_paragraph or is_only_local { local } else { number }
}

// Finds a number that's counted within a schedule or an article, as "Section 1 of Article II" is.
pub fn Here.label_within(self, outer: Str, number: Str) -> Text? {
  label = if not outer[0].is_digit() {
    numbers.paragraph_label(outer, number)
  } else if number.starts_with("{outer}.") {
    "{number}"
  } else {
    "{outer}.{number}"
  }

  if @outline.find(label) is none { none } else { label }
}

// "2.0" is clause 2. Where all is in capitals, "(A)" is "(a)", unless the contract has an "(A)".
pub fn Here.as_numbered(self, number: Str, is_shouted: Bool) -> Text {
  (written, rest) = number.cut('(')
  decimal = @as_lettered(written)
  items = rest else return decimal.trim_suffix(".0")
  is_kept = not is_shouted or @outline.clauses.any(clause => clause.label.ends_with(number))
  if is_kept { "{decimal}({items}" } else { "{decimal}({items.lower_ascii()}" }
}

// "2.1a" and "2.1A" are the same clause, unless the contract has both.
fn Here.as_lettered(self, number: Str) -> Text {
  if number.lower_ascii() == number.upper_ascii() { return number }

  alike =
    @outline.clauses.map(clause => clause.number).filter(it => it.equals_no_case_ascii(number))
  if alike.has(number) { number } else { alike.first() else number }
}

// A bare "(b)" is an item of the clause that was just cited, or else of a clause around this one.
pub fn Here.label_of_item(self, item: Str, just_cited: Str?) -> Text {
  owners = if just_cited is some(label) { owners_of(label) } else { @lineage() }
  labels = owners.map(owner => owner + item)
  labels.first_where(label => @outline.find(label) is not none)
    else labels.first_where(label => label.count("(") == item.count("("))
    else labels[0]
}

// For 9.1(a)(ii), these are 9.1(a), 9.1 and then itself.
fn owners_of(label: Str) -> List<Text> {
  var owners = List<Text>(), rest = label
  while rest.cut_last('(') is (owner, some(_)) {
    owners.push(owner)
    rest = owner
  }

  owners.push(label)
  owners
}

// Whether the token is the label's own number, as "(b)" is of 9.1(b), and "II" is of 2.
pub fn is_written_as(label: Str, token: Token) -> Bool {
  number = label.cut_last(' ').1 else label
  number == token.text
    or number == token.written
    or (token.kind == :item and number.ends_with(token.text))
    or (numbers.roman_value(token.text) is some(value) and number == "{value}")
}

// Returns the clauses after `first` up to and including `last`, as in "clauses 9.1 to 9.4". If an
// end is missing, that has to be reported, but the clauses between are still meant.
pub fn through(outline: Outline, first: Str, last: Str) -> List<Text> {
  between = match (outline.find(first), outline.find(last)) {
    (some(from), some(to)) if from < to => placed_between(outline, from, to)
    else => numbered_between(outline, first, last)
  }

  between + ["{last}"]
}

fn placed_between(outline: Outline, from: Int, to: Int) -> List<Text> {
  var labels = List<Text>(), taken = from
  for clause in from + 1..to {
    if outline.lineage(clause).has(taken) or outline.lineage(to).has(clause) { continue }
    labels.push(outline.clauses[clause].label)
    taken = clause
  }

  labels
}

fn numbered_between(outline: Outline, first: Str, last: Str) -> List<Text> {
  for low in positions_of(first) {
    high = positions_of(last).first_where(it => it.series == low.series) else continue
    return outline.clauses.map(clause => clause.label).filter(label => {
      positions_of(label).any(it => {
        it.series == low.series
          and it.parts.size == low.parts.size
          and low.parts < it.parts < high.parts
      })
    })
  }

  []
}

// Where a label comes among those that differ from it only in their last number or letter.
data Position { series: Text, parts: List<Int> }

// There may be two, since "(i)" is both a numeral and a letter.
fn positions_of(label: Str) -> List<Position> {
  start = (label.find_last('(') else label.find_last(' ') else -1) + 1
  (prefix, number) = (label[..start], label[start..].trim_suffix(")"))
  if numbers.decimal_parts(number) is some(parts) { return [Position { series: prefix, parts }] }
  numbers.places_of(number)
    .map(it => Position { series: "{prefix}{it.style.name}", parts: [it.ordinal] })
}
