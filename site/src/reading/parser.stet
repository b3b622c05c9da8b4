// Divides a pasted contract into clauses, a line at a time.
import ./breaks
import ./cleaning
import ./contents_pages
import ./lines { Line }
import ./markers { Form, Marked }
import ./numbers { Place }
import ./outline { Clause, Extent, Outline, Paragraph }

// A clause that later lines may still add to.
data Open { clause: Int, kind: Kind }

// An Article is a decimal like any other, until a Section with a number of its own divides it.
type Kind =
  | schedule
  | part
  | divided_article(parts: List<Int>)
  | decimal(number: Text, parts: List<Int>)
  | item(Place)

type Parser {
  outline: Outline,
  open: List<Open> = [],
  is_wrapped: Bool,
  // The last number of the Article or Part before, which the next one's may carry on from.
  carried: List<Int> = [],
}

// What's around the line that's being read.
data Context {
  follows_gap: Bool,
  previous: Str,
  previous_end: Int,
  is_mid_sentence: Bool,
  // The line before has no stop, and isn't plainly a heading.
  may_be_mid_sentence: Bool,
  is_mid_reference: Bool,
  is_mid_list: Bool,
  // The places that the next numbered line could have in a list.
  next_places: List<Place>,
  words: Str,
  ahead: [Line],
}

pub fn parse(pasted: Str) -> Outline {
  text = cleaning.cleaned(pasted)
  all = lines.split(text)
  var parser = Parser { outline: Outline { text: copy text }, is_wrapped: lines.are_wrapped(all) }
  body = contents_pages.end_of(all)
  for index, line in all {
    context = context_of(all, index)
    if index >= body and parser.begin_clauses(line, context) is some(rest) {
      parser.add_opening(line, rest, all.get(index + 1)?.words else "")
    } else {
      parser.add_words(line, context)
    }
  }

  parser.outline
}

// An item's list is taken to have ended if it doesn't go on within this many lines.
const lines_ahead = 30

fn context_of(all: [Line], index: Int) -> Context {
  previous = all.get(index - 1)?.words else ""
  is_mid_list = [":", ";", "; and", "; or"].any(ending => previous.ends_with(ending))
  marked = markers.read(previous)
  words = marked?.rest else previous
  is_heading =
    lines.is_heading(words) and not breaks.has_priority(words) and lines.cut_heading(words) is none
  follows_heading = marked is not none and is_heading
  is_unfinished = words.bytes.last() is some('a'..='z' | 'A'..='Z' | ',') and not is_mid_list
  ahead = all[index + 1..min(index + 1 + lines_ahead, all.size)]
  Context {
    follows_gap: all[index].follows_gap,
    previous,
    previous_end: all.get(index - 1)?.extent.to else 0,
    is_mid_sentence: not follows_heading
      and not all[index].follows_gap
      and lines.breaks_off(previous),
    may_be_mid_sentence: breaks.ends_open(words)
      or breaks.ends_in_noun_for_number(words)
      or (is_unfinished and not is_heading and not all[index].follows_gap),
    is_mid_reference: not follows_heading and lines.awaits_number(previous),
    is_mid_list,
    next_places: first_places(ahead),
    words: all[index].words,
    ahead,
  }
}

fn first_places(ahead: [Line]) -> List<Place> {
  for line in ahead {
    marker = markers.read(line.words)?.marker else continue
    return if marker is :item(name, _) { numbers.places_of(name) } else { [] }
  }

  []
}

// The next line's number that is one such as "9" or "9.1".
fn Context.next_parts(self) -> List<Int> {
  for index, line in @ahead {
    some(Marked { marker: :decimal(_, parts, form), rest }) = markers.read(line.words) else continue
    previous = @ahead.get(index - 1)?.words else @words
    is_cited = lines.awaits_number(previous)
      or (form != :dotted and (breaks.ends_open(previous) or breaks.has_verb(rest)))
    if not is_cited { return parts }
  }

  []
}

// Begins each clause that the line numbers, which is two for "5.2 (a)", and returns the size of
// what's left of the line.
fn Parser.begin_clauses(edit self, line: Line, context: Context) -> Int? {
  var marked = try markers.read(line.words)
  if not @begin(marked, context) { return none }
  if marked.marker is :schedule(_)
      and part_in(marked.rest) is some(part)
      and @begin(part, context) {
    marked = part
  }

  while markers.read_item(marked.rest) is some(inner) and @begin(inner, context) { marked = inner }
  marked.rest.size
}

fn Parser.begin(edit self, marked: Marked, context: Context) -> Bool {
  match marked.marker {
    :decimal(number, parts, form) => {
      is_first_section = @divides_article(parts, form, marked.rest)
      if not @numbers_before(form, is_first_section)
          .any(current => @takes_decimal(current, parts, form, marked.rest, context)) {
        return false
      }

      if is_first_section { @divide_article() }
      if form == :article and @open_article() is some(level) { @leave(level) }

      // Some contracts repeat the number before each item, as in "5.2(a)" and "5.2(b)".
      is_repeated = @open.any(open => open.kind is :decimal(same, _) and same == number)
      if not is_repeated or markers.read_item(marked.rest) is none { @begin_decimal(number, parts) }
      if form == :article { @outline.clauses[@innermost()].is_article = true }
    }
    :item(name, is_bracketed) => {
      place = @place_for(name, is_bracketed, context) else return false
      @begin_item(name, place)
    }
    :schedule(label) => {
      if @open.is_empty() or not is_title(marked.rest, context) { return false }
      if @only_lists_schedule(context) { return false }

      // Some repeat the schedule before each of its Parts.
      if @outline.clauses[@open[0].clause].label == label and part_in(marked.rest) is not none {
        return true
      }

      (@open, @carried) = ([], [])
      @push(label, label, :schedule)
    }
    :part(name) => {
      if @open.first()?.kind is not some(:schedule) or not is_title(marked.rest, context) {
        return false
      }

      @leave(1)
      @push("{@outline.clauses[@innermost()].label} {name}", name, :part)
    }
  }

  true
}

// Whether these words, after "Schedule 1" or "Part 1", make the line a title.
fn is_title(rest: Str, context: Context) -> Bool {
  is_sentence = lines.starts_in_lower_case(rest)
    or lines.ends_with_stop(rest)
    or is_wrapped_sentence(rest, context)
    or ends_sentence(context)
  not context.is_mid_sentence
    and (not is_sentence or (context.follows_gap and lines.is_heading(rest.trim_suffix("."))))
}

// A title may be wrapped too, as "Exhibit A" and "to the Lease" are, but then it comes to no stop.
fn is_wrapped_sentence(rest: Str, context: Context) -> Bool {
  (next, after) = (context.next_line(), lines.after_captions(rest))
  goes_on = (breaks.ends_open(context.previous) and not context.follows_gap)
    or breaks.ends_open(rest)
    or rest.ends_with(",")
    or [after, next].any(words => breaks.carries_on(words) and words.cut(' ').0 != "to")
    or (0 < after.size < rest.size and next == next.upper_ascii())
    or breaks.has_verb("{rest} {next}".trim())
  breaks.has_verb(rest) or (goes_on and breaks.finish_sentence(context.ahead))
}

// "Schedule 1." may be a title after a line with no stop, but then has a heading or a "1" next.
fn ends_sentence(context: Context) -> Bool {
  next = context.next_line()
  is_titled =
    lines.is_heading(next) or markers.read(next)?.marker is some(:decimal("1", _, _) | :part(_))
  context.may_be_mid_sentence
    and not context.follows_gap
    and lines.ends_with_stop(context.words)
    and (breaks.ends_open(context.previous) or not is_titled)
}

fn Context.next_line(self) -> Str { @ahead.first()?.words else "" }

fn part_in(rest: Str) -> Marked? {
  marked = try markers.read(rest)
  if marked.marker is :part(_) { marked } else { none }
}

// Closes an Article or a Part, and everything in it.
fn Parser.leave(edit self, level: Int) {
  if not @current_parts().is_empty() { @carried = @current_parts() }
  @open.truncate(level)
}

fn Parser.open_article(self) -> Int? { @open.find_where(open => open.kind is :divided_article(_)) }

// The numbers that the next one could follow.
fn Parser.numbers_before(self, form: Form, is_first_section: Bool) -> List<List<Int>> {
  for open in @open {
    if form == :article and open.kind is :divided_article(parts) { return [parts] }
  }

  current = if is_first_section { [] } else { @current_parts() }
  if current.is_empty() { [current, @carried] } else { [current] }
}

// Whether this is the first Section of an Article, and isn't numbered after it as 2.1 is after 2.
fn Parser.divides_article(self, parts: [Int], form: Form, rest: Str) -> Bool {
  open = @open.last_where(it => it.kind is not :item(_)) else return false
  :decimal(_, own) = open.kind else return false
  if form == :article or not @outline.clauses[open.clause].is_article { return false }
  if parts.size > 1 { return parts[0] < own[0] }
  if parts == own and markers.read_item(rest) is not none { return false }

  // A number with no dot may begin a date.
  form == :named
    or ((parts == [1] or not @carried.is_empty()) and (form == :dotted or lines.is_heading(rest)))
}

// Renames the Article, since its number is no longer enough to tell it from a Section.
fn Parser.divide_article(edit self) {
  while @open[@open.size - 1].kind is :item(_) { _ = @open.pop() }
  Open { clause, kind: :decimal(number, parts) } =
    copy @open[@open.size - 1] else panic("an Article is open")
  before = copy @outline.clauses[clause].label
  name = "Article {number}"
  label = before.trim_suffix(number).trim_suffix("para ") + name
  for edit it in @outline.clauses[clause..] { it.label = label + it.label.trim_prefix(before) }
  @outline.clauses[clause].number = name
  @open[@open.size - 1].kind = :divided_article(parts)
}

// A clause may list the schedules by their titles, or a sentence in capitals may name one, and then
// the contract's own numbers carry on.
fn Parser.only_lists_schedule(self, context: Context) -> Bool {
  is_introduced = @outline.words_of(@innermost()).has(':')
  next = context.next_line()
  may_be_sentence = not context.follows_gap
    and (next == next.upper_ascii() or lines.starts_in_lower_case(next))
    and breaks.finish_sentence(context.ahead)
  (is_introduced or may_be_sentence)
    and @open[0].kind is not :schedule
    and [Form.named, Form.article].any(form => {
      numbers.comes_next(@numbers_before(form, false)[0], context.next_parts())
    })
}

fn Parser.takes_decimal(
  self,
  current: [Int],
  parts: [Int],
  form: Form,
  rest: Str,
  context: Context,
) -> Bool {
  if context.is_mid_reference { return false }
  if @may_be_cited(form, rest, context) and @is_stray(current, parts, context.next_parts()) {
    return false
  }

  is_next = numbers.comes_next(current, parts)
  starts_afresh = not context.is_mid_sentence and not lines.starts_in_lower_case(rest)
  is_listed = context.is_mid_list and not @open.is_empty() and only_cites(rest)
  match form {
    :dotted =>
      starts_afresh or (is_next and (parts.size > 1 or not lines.starts_in_lower_case(rest)))
    :named | :article => starts_afresh
      and parts != current
      and not lines.is_predicate(rest)
      and (is_next or not (rest.starts_with("(") or is_listed))
    :bare => starts_afresh and @takes_bare(parts[0] - (current.first() else 0), rest)
  }
}

// Whether the number could be in a sentence, and begin the line only because that's wrapped.
fn Parser.may_be_cited(self, form: Form, rest: Str, context: Context) -> Bool {
  if @open.is_empty() or markers.read_item(rest) is not none { return false }
  match form {
    :dotted => context.may_be_mid_sentence
      and (lines.is_full(context.previous)
        or breaks.ends_open(context.previous)
        or breaks.ends_in_noun_for_number(context.previous))
    :bare => context.may_be_mid_sentence
    :named | :article => context.may_be_mid_sentence
      or breaks.carries_on(rest)
      or breaks.has_verb("{rest} {context.next_line()}".trim())
  }
}

// Whether the contract's numbers run on better without this one, from `current` to `next`.
fn Parser.is_stray(self, current: [Int], parts: [Int], next: [Int]) -> Bool {
  (skips, follows) = (numbers.comes_next(current, next), numbers.comes_next(parts, next))
  if numbers.comes_next(current, parts) {
    // The next number may be another schedule's first, or an Article's.
    return skips and not follows and not current.is_empty() and @open_article() is none
  }

  is_subclause = current.size < parts.size and parts[..current.size] == current
  not follows or (skips and not is_subclause)
}

// Whether the rest of a line, after "Section 9", is no more than the end of a reference.
fn only_cites(rest: Str) -> Bool {
  rest.is_empty() or rest[0].is_digit() or numbers.is_clause_word(rest.cut(' ').0.lower_ascii())
}

// A number with no dot could be a date, an address or a page's number, so it has to look the part.
// `jump` is how far it is past the current clause.
fn Parser.takes_bare(self, jump: Int, rest: Str) -> Bool {
  is_heading = lines.is_heading(rest) and not rest.has(',')
  if @open.is_empty() {
    return jump == 1 and (is_heading or lines.ends_with_stop(rest))
  }

  (jump == 1 and not rest.is_empty()) or (jump is 2..=3 and is_heading)
}

fn Parser.current_parts(self) -> List<Int> {
  for _, open in reverse @open {
    if open.kind is :decimal(_, parts) { return parts }
  }

  []
}

fn Parser.begin_decimal(edit self, number: Str, parts: [Int]) {
  while @open.last() is some(open) and not holds(open.kind, number) { _ = @open.pop() }

  // A contract may go straight to 4.1, and a reference to clause 4 should still find it.
  if number.cut_last('.') is (outer, some(_)) and not @is_innermost(outer) {
    @begin_decimal(outer, parts[..parts.size - 1])
  }

  label = if @open.last_where(open => open.kind is not :decimal(_, _)) is some(it) {
    numbers.label_in(@outline.clauses[it.clause].label, number)
  } else {
    "{number}"
  }

  @push(label, number, :decimal(number, parts))
}

fn holds(kind: Kind, number: Str) -> Bool {
  match kind {
    :schedule | :part | :divided_article(_) => true
    :decimal(outer, _) => number.starts_with("{outer}.")
    :item(_) => false
  }
}

fn Parser.is_innermost(self, number: Str) -> Bool {
  @open.last()?.kind is some(:decimal(innermost, _)) and innermost == number
}

// Decides where an item stands, or returns none if it isn't one, like the "(30)" in "thirty (30)".
fn Parser.place_for(self, name: Str, is_bracketed: Bool, context: Context) -> Place? {
  if @open.is_empty() { return none }

  places = numbers.places_of(name)
  first = places.first_where(place => place.ordinal == 1)
  if first is some(place) and context.next_places.has(place.next()) { return place }
  if places.first_where(place => @continues_list(place)) is some(place) { return place }
  if context.is_mid_sentence or context.is_mid_reference or not is_bracketed { return none }

  first else places.first_where(place => @open_list(place) is not none)
}

fn Parser.continues_list(self, place: Place) -> Bool {
  @open.any(open => open.kind is :item(last) and last.next() == place)
}

// Finds the open item that's in the same style.
fn Parser.open_list(self, place: Place) -> Int? {
  @open.find_where(open => open.kind is :item(last) and last.style == place.style)
}

fn Parser.begin_item(edit self, name: Str, place: Place) {
  if @open_list(place) is some(level) { @open.truncate(level) }
  label = "{@outline.clauses[@innermost()].label}({name})"
  @push(label, "({name})", :item(place))
}

fn Parser.innermost(self) -> Int { @open[@open.size - 1].clause }

fn Parser.push(edit self, label: Str, number: Str, take kind: Kind) {
  clause = @outline.clauses.size
  @outline.clauses.push(Clause { label, number, parent: @open.last()?.clause, depth: @open.size })
  @outline.paragraphs.push(Paragraph { clause, is_first: true, extent: Extent { from: 0, to: 0 } })
  @open.push(Open { clause, kind })
}

// Adds the last `size` bytes of a numbered line, which may be a heading or begin with one.
fn Parser.add_opening(edit self, line: Line, size: Int, next_line: Str) {
  words = line.words[line.words.size - size..]

  // A repeated number may begin no clause, as in a "5.2(b)" with no (a), and 5.2 keeps its heading.
  if not @outline.clauses[@innermost()].heading.is_empty() {
    return @extend_paragraph(Extent { from: line.extent.to - size, to: line.extent.to })
  }

  is_item = @open[@open.size - 1].kind is :item(_)
  is_heading = not is_item and lines.is_heading(words) and not lines.starts_in_lower_case(next_line)
  (heading, body) = if is_heading { (words, "") } else { lines.cut_heading(words) else ("", words) }
  @outline.clauses[@innermost()].heading = heading
  @extend_paragraph(Extent { from: line.extent.to - body.size, to: line.extent.to })
}

fn Parser.extend_paragraph(edit self, more: Extent) {
  edit extent = @outline.paragraphs[@outline.paragraphs.size - 1].extent
  extent = Extent {
    from: if extent.from == extent.to { more.from } else { extent.from },
    to: more.to,
  }
}

// Adds a line that has no number of its own.
fn Parser.add_words(edit self, line: Line, context: Context) {
  last = @outline.paragraphs.last() else return @outline.front.push(line.extent)
  is_blank = last.extent.from == last.extent.to
  is_untitled = is_blank and @outline.clauses[last.clause].heading.is_empty()
  is_apart = context.follows_gap or not @is_wrapped or line.words.starts_with("in each case")

  // After a comma, only a gap or the end of a list starts a paragraph.
  is_in_item = @open[@open.size - 1].kind is :item(_)
  follows_pause = lines.ends_with_stop(context.previous)
    or (context.previous.ends_with(",") and (context.follows_gap or is_in_item))

  heading = @outline.clauses[last.clause].heading
  if is_blank and not heading.is_empty() and breaks.runs_on(heading, line.words) {
    @extend_paragraph(Extent { from: context.previous_end - heading.size, to: line.extent.to })
    @outline.clauses[last.clause].heading = ""
  } else if is_untitled and lines.is_heading(line.words) and not lines.breaks_off(line.words) {
    @outline.clauses[last.clause].heading = line.words
  } else if is_apart and not is_blank and follows_pause {
    @leave_finished_list(context)
    @outline.paragraphs.push(Paragraph {
      clause: @innermost(),
      is_first: false,
      extent: line.extent,
    })
  } else {
    @extend_paragraph(line.extent)
  }
}

// A paragraph that comes after a list's last item belongs to the clause that has the list.
fn Parser.leave_finished_list(edit self, context: Context) {
  :item(place) = @open[@open.size - 1].kind else return
  if not context.next_places.has(place.next()) { _ = @open.pop() }
}
