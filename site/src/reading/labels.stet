// Works out which clause a number means, from where it's written.
import ./numbers { Division, division_of, label_in }
import ./outline { Outline }
import ./sentences { Token }

// The clause whose words are being read.
pub data Here { outline: read Outline, clause: Int }

pub fn Here.label(self) -> Str { @outline.clauses[@clause].label }

fn Here.lineage(self) -> List<Text> {
  @outline.lineage(@clause).map(clause => @outline.clauses[clause].label)
}

pub fn Here.is_within(self, label: Str) -> Bool { @lineage().has(label) }

pub fn Here.around(self, division: Division) -> Text? {
  @lineage().first_where(label => division_of(label) == division)
}

// What "this clause" means in 9.1(a), which is 9.1.
pub fn Here.numbered(self) -> Text { @outline.clauses[@numbered_clause()].label }

// The same clause, by its position.
pub fn Here.numbered_clause(self) -> Int {
  @outline.lineage(@clause).first_where(it => not @outline.clauses[it].label.ends_with(")"))
    else @clause
}

// What "this Article" means in 9.1(a), which is 9.
pub fn Here.outermost(self) -> Text {
  @lineage().last_where(label => division_of(label) is not some(:schedule | :part)) else @label()
}

// The same, but it stops at a Section whose numbers start afresh.
pub fn Here.outermost_numbered(self) -> Text {
  @lineage().last_where(label => division_of(label) is none) else @label()
}

// What "the foregoing" most likely means: the clause before this one at the same level.
pub fn Here.previous(self) -> Text? {
  for clause in @outline.lineage(@clause) {
    parent = @outline.clauses[clause].parent
    earlier = @outline.clauses[..clause].last_where(other => other.parent == parent)
    if earlier is some(found) { return found.label }
  }

  none
}

// Returns what a number may mean, after a `word` such as "section", or after none. That's the one
// in the same Article or Part, if there is one. Otherwise, in a schedule, "paragraph 2" is one of
// the schedule's own. "Clause 2" is the contract's anywhere in a schedule.
pub fn Here.labels_of_number(self, number: Str, word: Str) -> List<Text> {
  if numbers.is_article_word(word) { return [@label_of_article(number)] }

  (schedule, division) = (@around(:schedule), @around(:article) else @around(:part))
  in_body = counted_in(@outline, none, number)
  is_the_contracts = schedule is not none and word.contains("cl") and not in_body.is_empty()
  if division is some(it)
      and not is_the_contracts
      and @outline.has(label_in(it, number.cut('(').0)) {
    return [label_in(it, number)]
  }

  if schedule is some(it) {
    own = counted_in(@outline, it, number)
    if word.contains("para") and own.is_empty() { return [label_in(division else it, number)] }
    if not own.is_empty() and (word.contains("para") or in_body.is_empty()) { return own }
  }

  if not in_body.is_empty()
      and not (@around(:article) is not none and is_article(@outline, in_body[0])) {
    return in_body
  }

  [if @around(:article) is some(article) { label_in(article, number) } else { "{number}" }]
}

fn Here.label_of_article(self, number: Str) -> Text {
  var labels: List<Text> = ["Article {number}", number]
  if @around(:schedule) is some(it) { labels += ["{it} Article {number}", label_in(it, number)] }
  labels.first_where(label => @outline.has(label.cut('(').0))
    else labels[if has_sections(@outline) { 0 } else { 1 }]
}

// Returns what a number may mean within another clause, as in "Section 1 of Article II". It's none
// if the number isn't counted within that.
pub fn Here.labels_within(self, outer: Str, number: Str, word: Str) -> List<Text>? {
  if division_of(outer) is not none {
    article = "{outer} Article {number}"
    if numbers.is_article_word(word) and @outline.has(article) { return [article] }
    found = counted_in(@outline, outer, number)
    return if found.is_empty() { [label_in(outer, number)] } else { found }
  }

  own_number = outer.cut_last(' ').1 else outer
  label = "{outer}.{number.trim_prefix("{own_number}.")}"
  if @outline.has(label) { return [label] }

  // Where Sections start afresh, it mustn't be taken for another Article's.
  if is_article(@outline, outer) and has_sections(@outline) {
    return [label_in("Article {outer}", number)]
  }

  none
}

// The clauses of a division, or else of the contract's body, that have this number. If it has no
// such clause of its own, each of its Articles or Parts may.
pub fn counted_in(outline: Outline, outer: Text?, number: Str) -> List<Text> {
  own = if outer is some(it) { label_in(it, number) } else { "{number}" }
  if outline.has(own) and not is_article(outline, own) { return [own] }

  prefix = "{outer else "Article"} "
  inner = outline.clauses
    .filter(it => it.label.starts_with(prefix) and division_of(it.label) is not none)
    .map(it => label_in(it.label, number))
    .filter(label => outline.has(label))
  if inner.is_empty() and outline.has(own) { [own] } else { inner }
}

fn is_article(outline: Outline, label: Str) -> Bool {
  outline.find(label) is some(clause) and outline.clauses[clause].is_article
}

fn has_sections(outline: Outline) -> Bool {
  outline.clauses.any(it => it.is_article and it.label.starts_with("Article "))
}

// Returns what "Part 2" may mean with no schedule named. That's the one in the schedule that it's
// near, if that has Parts, and otherwise each that the contract has.
pub fn parts_named(outline: Outline, name: Str, near: Text?) -> List<Text> {
  parts = outline.clauses.filter(it => division_of(it.label) == :part)
  if near is some(schedule) and parts.any(it => it.label.starts_with("{schedule} ")) {
    return ["{schedule} {name}"]
  }

  parts.filter(it => it.number == name).map(it => it.label)
}

// "2.0" is clause 2. Where all is in capitals, "(A)" is "(a)", unless the contract has an "(A)".
pub fn Here.as_numbered(self, number: Str, is_shouted: Bool) -> Text {
  (written, rest) = number.cut('(')
  decimal = @as_lettered(written)
  items = rest else return decimal.trim_suffix(".0")
  is_kept = not is_shouted or @outline.clauses.any(clause => clause.label.ends_with(number))
  if is_kept { "{decimal}({items}" } else { "{decimal}({items.lower_ascii()}" }
}

// "2.1a" and "2.1A" are the same clause, unless the contract has both.
fn Here.as_lettered(self, number: Str) -> Text {
  if number.lower_ascii() == number.upper_ascii() { return number }

  alike =
    @outline.clauses.map(clause => clause.number).filter(it => it.equals_no_case_ascii(number))
  if alike.has(number) { number } else { alike.first() else number }
}

// A bare "(b)" is an item of the clause that was just cited, or else of a clause around this one.
pub fn Here.label_of_item(self, item: Str, just_cited: Str?) -> Text {
  owners = if just_cited is some(label) { owners_of(label) } else { @lineage() }
  labels = owners.map(owner => owner + item)
  labels.first_where(label => @outline.find(label) is not none)
    else labels.first_where(label => label.count("(") == item.count("("))
    else labels[0]
}

// For 9.1(a)(ii), these are 9.1(a), 9.1 and then itself.
fn owners_of(label: Str) -> List<Text> {
  var owners = List<Text>(), rest = label
  while rest.cut_last('(') is (owner, some(_)) {
    owners.push(owner)
    rest = owner
  }

  owners.push(label)
  owners
}

// Whether the token is the label's own number, as "(b)" is of 9.1(b), and "II" is of 2.
pub fn is_written_as(label: Str, token: Token) -> Bool {
  number = label.cut_last(' ').1 else label
  number == token.text
    or number == token.written
    or (token.kind == :item and number.ends_with(token.text))
    or (numbers.roman_value(token.text) is some(value) and number == "{value}")
}

// Returns the clauses after `first` up to and including `last`, as in "clauses 9.1 to 9.4". If an
// end is missing, that has to be reported, but the clauses between are still meant.
pub fn through(outline: Outline, first: Str, last: Str) -> List<Text> {
  between = match (outline.find(first), outline.find(last)) {
    (some(from), some(to)) if from < to => placed_between(outline, from, to)
    else => numbered_between(outline, first, last)
  }

  between + ["{last}"]
}

fn placed_between(outline: Outline, from: Int, to: Int) -> List<Text> {
  var labels = List<Text>(), taken = from
  for clause in from + 1..to {
    if outline.lineage(clause).has(taken) or outline.lineage(to).has(clause) { continue }
    labels.push(outline.clauses[clause].label)
    taken = clause
  }

  labels
}

fn numbered_between(outline: Outline, first: Str, last: Str) -> List<Text> {
  for low in positions_of(first) {
    high = positions_of(last).first_where(it => it.series == low.series) else continue
    return outline.clauses.map(clause => clause.label).filter(label => {
      positions_of(label).any(it => {
        it.series == low.series
          and it.parts.size == low.parts.size
          and low.parts < it.parts < high.parts
      })
    })
  }

  []
}

// Where a label comes among those that differ from it only in their last number or letter.
data Position { series: Text, parts: List<Int> }

// There may be two, since "(i)" is both a numeral and a letter.
fn positions_of(label: Str) -> List<Position> {
  start = (label.find_last('(') else label.find_last(' ') else -1) + 1
  (prefix, number) = (label[..start], label[start..].trim_suffix(")"))
  if numbers.decimal_parts(number) is some(parts) { return [Position { series: prefix, parts }] }
  numbers.places_of(number)
    .map(it => Position { series: "{prefix}{it.style.name}", parts: [it.ordinal] })
}
