// Divides a pasted contract into clauses, a line at a time. It goes by how the numbers follow each
// other, and asks breaks.stet whether a line is only the rest of the one before.
import ./breaks { Surroundings }
import ./cleaning
import ./contents_pages
import ./lines { Line }
import ./markers { Form, Marked }
import ./numbers { Place }
import ./outline { Clause, Extent, Outline, Paragraph }

// A clause that later lines may still add to.
data Open { clause: Int, kind: OpenKind }

// An Article is a decimal like any other, until a Section with a number of its own divides it.
type OpenKind =
  | schedule
  | part
  | divided_article(parts: List<Int>)
  | decimal(number: Text, parts: List<Int>)
  | item(Place)

type Parser {
  outline: Outline,
  open: List<Open> = [],
  is_wrapped: Bool,
  // The last number of the Article or Part before, which the next one's may carry on from.
  carried: List<Int> = [],
}

pub fn parse(pasted: Str) -> Outline {
  text = cleaning.cleaned(pasted)
  all = lines.split(text)
  var parser = Parser { outline: Outline { text: copy text }, is_wrapped: lines.are_wrapped(all) }
  body = contents_pages.end_of(all)
  for index, line in all {
    around = Surroundings(all, index)
    if index >= body and parser.begin_clauses(line, around) is some(rest) {
      parser.add_opening(line, rest, all.get(index + 1)?.words else "")
    } else {
      parser.add_words(line, around)
    }
  }

  parser.outline
}

// Begins each clause that the line numbers, which is two for "5.2 (a)", and returns the size of
// what's left of the line.
fn Parser.begin_clauses(edit self, line: Line, around: Surroundings) -> Int? {
  var marked = try markers.read(line.words)
  if not @begin(marked, around) { return none }
  if marked.marker is :schedule(_) and part_in(marked.rest) is some(part) and @begin(part, around) {
    marked = part
  }

  while markers.read_item(marked.rest) is some(inner) and @begin(inner, around) { marked = inner }
  marked.rest.size
}

fn Parser.begin(edit self, marked: Marked, around: Surroundings) -> Bool {
  match marked.marker {
    :decimal(number, parts, form) => {
      is_first_section = @divides_article(parts, form, marked.rest)
      if not @numbers_before(form, is_first_section)
          .any(current => @takes_decimal(current, parts, form, marked.rest, around)) {
        return false
      }

      if is_first_section { @divide_article() }
      if form == :article and @open_article() is some(level) { @leave(level) }

      // Some contracts repeat the number before each item, as in "5.2(a)" and "5.2(b)".
      is_repeated = @open.any(open => open.kind is :decimal(same, _) and same == number)
      if not is_repeated or markers.read_item(marked.rest) is none { @begin_decimal(number, parts) }
      if form == :article { @outline.clauses[@innermost()].is_article = true }
    }
    :item(name, is_bracketed) => {
      place = @place_for(name, is_bracketed, around) else return false
      @begin_item(name, place)
    }
    :schedule(label) => {
      if @open.is_empty() or not around.is_title(marked.rest) { return false }
      if @only_lists_schedule(around) { return false }

      // Some repeat the schedule before each of its Parts.
      if @outline.clauses[@open[0].clause].label == label and part_in(marked.rest) is not none {
        return true
      }

      (@open, @carried) = ([], [])
      @push(label, label, :schedule)
    }
    :part(name) => {
      if @open.first()?.kind is not some(:schedule) or not around.is_title(marked.rest) {
        return false
      }

      @leave(1)
      @push("{@outline.clauses[@innermost()].label} {name}", name, :part)
    }
  }

  true
}

fn part_in(rest: Str) -> Marked? {
  marked = try markers.read(rest)
  if marked.marker is :part(_) { marked } else { none }
}

// Closes an Article or a Part, and everything in it.
fn Parser.leave(edit self, level: Int) {
  if not @current_parts().is_empty() { @carried = @current_parts() }
  @open.truncate(level)
}

fn Parser.open_article(self) -> Int? { @open.find_where(open => open.kind is :divided_article(_)) }

// The numbers that the next one could follow.
fn Parser.numbers_before(self, form: Form, is_first_section: Bool) -> List<List<Int>> {
  for open in @open {
    if form == :article and open.kind is :divided_article(parts) { return [parts] }
  }

  current = if is_first_section { [] } else { @current_parts() }
  if current.is_empty() { [current, @carried] } else { [current] }
}

// Whether this is the first Section of an Article, and isn't numbered after it as 2.1 is after 2.
fn Parser.divides_article(self, parts: [Int], form: Form, rest: Str) -> Bool {
  open = @open.last_where(it => it.kind is not :item(_)) else return false
  :decimal(_, own) = open.kind else return false
  if form == :article or not @outline.clauses[open.clause].is_article { return false }
  if parts.size > 1 { return parts[0] < own[0] }
  if parts == own and markers.read_item(rest) is not none { return false }

  // A number with no dot may begin a date.
  form == :named
    or ((parts == [1] or not @carried.is_empty()) and (form == :dotted or breaks.is_heading(rest)))
}

// Renames the Article, since its number is no longer enough to tell it from a Section.
fn Parser.divide_article(edit self) {
  while @open[@open.size - 1].kind is :item(_) { _ = @open.pop() }
  Open { clause, kind: :decimal(number, parts) } =
    copy @open[@open.size - 1] else panic("an Article is open")
  before = copy @outline.clauses[clause].label
  name = "Article {number}"
  label = before.trim_suffix(number).trim_suffix("para ") + name
  for edit it in @outline.clauses[clause..] { it.label = label + it.label.trim_prefix(before) }
  @outline.clauses[clause].number = name
  @open[@open.size - 1].kind = :divided_article(parts)
}

// A clause may list the schedules by their titles, or a sentence in capitals may name one, and then
// the contract's own numbers carry on.
fn Parser.only_lists_schedule(self, around: Surroundings) -> Bool {
  is_introduced = @outline.words_of(@innermost()).has(':')
  (is_introduced or around.may_be_sentence())
    and @open[0].kind is not :schedule
    and [Form.named, Form.article].any(form => {
      numbers.comes_next(@numbers_before(form, false)[0], around.next_parts())
    })
}

fn Parser.takes_decimal(
  self,
  current: [Int],
  parts: [Int],
  form: Form,
  rest: Str,
  around: Surroundings,
) -> Bool {
  if around.is_mid_reference { return false }
  if not @open.is_empty()
      and around.may_be_cited(form, rest)
      and @is_stray(current, parts, around.next_parts()) {
    return false
  }

  is_next = numbers.comes_next(current, parts)
  starts_afresh = not around.is_mid_sentence and not lines.starts_in_lower_case(rest)
  is_listed = around.is_mid_list and not @open.is_empty() and only_cites(rest)
  match form {
    :dotted =>
      starts_afresh or (is_next and (parts.size > 1 or not lines.starts_in_lower_case(rest)))
    :named | :article => starts_afresh
      and parts != current
      and not breaks.is_predicate(rest)
      and (is_next or not (rest.starts_with("(") or is_listed))
    :bare => starts_afresh and @takes_bare(parts[0] - (current.first() else 0), rest)
  }
}

// Whether the contract's numbers run on better without this one, from `current` to `next`.
fn Parser.is_stray(self, current: [Int], parts: [Int], next: [Int]) -> Bool {
  (skips, follows) = (numbers.comes_next(current, next), numbers.comes_next(parts, next))
  if numbers.comes_next(current, parts) {
    // The next number may be another schedule's first, or an Article's.
    return skips and not follows and not current.is_empty() and @open_article() is none
  }

  is_subclause = current.size < parts.size and parts[..current.size] == current
  not follows or (skips and not is_subclause)
}

// Whether the rest of a line, after "Section 9", is no more than the end of a reference.
fn only_cites(rest: Str) -> Bool {
  rest.is_empty() or rest[0].is_digit() or numbers.is_clause_word(rest.cut(' ').0.lower_ascii())
}

// A number with no dot could be a date, an address or a page's number, so it has to look the part.
// `jump` is how far it is past the current clause.
fn Parser.takes_bare(self, jump: Int, rest: Str) -> Bool {
  is_heading = breaks.is_heading(rest) and not rest.has(',')
  if @open.is_empty() {
    return jump == 1 and (is_heading or lines.ends_with_stop(rest))
  }

  (jump == 1 and not rest.is_empty()) or (jump is 2..=3 and is_heading)
}

fn Parser.current_parts(self) -> List<Int> {
  for _, open in reverse @open {
    if open.kind is :decimal(_, parts) { return parts }
  }

  []
}

fn Parser.begin_decimal(edit self, number: Str, parts: [Int]) {
  while @open.last() is some(open) and not holds(open.kind, number) { _ = @open.pop() }

  // A contract may go straight to 4.1, and a reference to clause 4 should still find it.
  if number.cut_last('.') is (outer, some(_)) and not @is_innermost(outer) {
    @begin_decimal(outer, parts[..parts.size - 1])
  }

  label = if @open.last_where(open => open.kind is not :decimal(_, _)) is some(it) {
    numbers.label_in(@outline.clauses[it.clause].label, number)
  } else {
    "{number}"
  }

  @push(label, number, :decimal(number, parts))
}

fn holds(kind: OpenKind, number: Str) -> Bool {
  match kind {
    :schedule | :part | :divided_article(_) => true
    :decimal(outer, _) => number.starts_with("{outer}.")
    :item(_) => false
  }
}

fn Parser.is_innermost(self, number: Str) -> Bool {
  @open.last()?.kind is some(:decimal(innermost, _)) and innermost == number
}

// Decides where an item stands, or returns none if it isn't one, like the "(30)" in "thirty (30)".
fn Parser.place_for(self, name: Str, is_bracketed: Bool, around: Surroundings) -> Place? {
  if @open.is_empty() { return none }

  places = numbers.places_of(name)
  first = places.first_where(place => place.ordinal == 1)
  if first is some(place) and is_next_item(around.ahead, place.next()) { return place }
  if places.first_where(place => @continues_list(place)) is some(place) { return place }
  if around.is_mid_sentence or around.is_mid_reference or not is_bracketed { return none }

  first else places.first_where(place => @open_list(place) is not none)
}

// Whether the next numbered line is an item that could have this place in a list.
fn is_next_item(ahead: [Line], place: Place) -> Bool {
  for line in ahead {
    marker = markers.read(line.words)?.marker else continue
    return marker is :item(name, _) and numbers.places_of(name).has(place)
  }

  false
}

fn Parser.continues_list(self, place: Place) -> Bool {
  @open.any(open => open.kind is :item(last) and last.next() == place)
}

// Finds the open item that's in the same style.
fn Parser.open_list(self, place: Place) -> Int? {
  @open.find_where(open => open.kind is :item(last) and last.style == place.style)
}

fn Parser.begin_item(edit self, name: Str, place: Place) {
  if @open_list(place) is some(level) { @open.truncate(level) }
  label = "{@outline.clauses[@innermost()].label}({name})"
  @push(label, "({name})", :item(place))
}

fn Parser.innermost(self) -> Int { @open[@open.size - 1].clause }

fn Parser.push(edit self, label: Str, number: Str, take kind: OpenKind) {
  clause = @outline.clauses.size
  @outline.clauses.push(Clause { label, number, parent: @open.last()?.clause, depth: @open.size })
  @outline.paragraphs.push(Paragraph { clause, is_first: true, extent: Extent { from: 0, to: 0 } })
  @open.push(Open { clause, kind })
}

// Adds the last `size` bytes of a numbered line, which may be a heading or begin with one.
fn Parser.add_opening(edit self, line: Line, size: Int, next_line: Str) {
  words = line.words[line.words.size - size..]

  // A repeated number may begin no clause, as in a "5.2(b)" with no (a), and 5.2 keeps its heading.
  if not @outline.clauses[@innermost()].heading.is_empty() {
    return @extend_paragraph(Extent { from: line.extent.to - size, to: line.extent.to })
  }

  is_item = @open[@open.size - 1].kind is :item(_)
  is_heading =
    not is_item and breaks.is_heading(words) and not lines.starts_in_lower_case(next_line)
  (heading, body) = if is_heading {
    (words, "")
  } else {
    breaks.cut_heading(words) else ("", words)
  }

  @outline.clauses[@innermost()].heading = heading
  @extend_paragraph(Extent { from: line.extent.to - body.size, to: line.extent.to })
}

fn Parser.extend_paragraph(edit self, more: Extent) {
  edit extent = @outline.paragraphs[@outline.paragraphs.size - 1].extent
  extent = Extent {
    from: if extent.from == extent.to { more.from } else { extent.from },
    to: more.to,
  }
}

// Adds a line that has no number of its own.
fn Parser.add_words(edit self, line: Line, around: Surroundings) {
  last = @outline.paragraphs.last() else return @outline.front.push(line.extent)
  is_blank = last.extent.from == last.extent.to
  is_untitled = is_blank and @outline.clauses[last.clause].heading.is_empty()
  is_apart = around.follows_gap or not @is_wrapped or line.words.starts_with("in each case")

  // After a comma, only a gap or the end of a list starts a paragraph.
  is_in_item = @open[@open.size - 1].kind is :item(_)
  follows_pause = lines.ends_with_stop(around.previous)
    or (around.previous.ends_with(",") and (around.follows_gap or is_in_item))

  heading = @outline.clauses[last.clause].heading
  if is_blank and not heading.is_empty() and breaks.runs_on(heading, line.words) {
    @extend_paragraph(Extent { from: around.previous_end - heading.size, to: line.extent.to })
    @outline.clauses[last.clause].heading = ""
  } else if is_untitled and breaks.is_heading(line.words) and not breaks.breaks_off(line.words) {
    @outline.clauses[last.clause].heading = line.words
  } else if is_apart and not is_blank and follows_pause {
    @leave_finished_list(around)
    @outline.paragraphs.push(Paragraph {
      clause: @innermost(),
      is_first: false,
      extent: line.extent,
    })
  } else {
    @extend_paragraph(line.extent)
  }
}

// A paragraph that comes after a list's last item belongs to the clause that has the list.
fn Parser.leave_finished_list(edit self, around: Surroundings) {
  :item(place) = @open[@open.size - 1].kind else return
  if not is_next_item(around.ahead, place.next()) { _ = @open.pop() }
}
