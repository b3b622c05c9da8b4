// Reads citations of schedules, Parts and Articles, and of what's counted within them.
import ./citations { Citation, Member, citation_of }
import ./contexts { Context }
import ./labels
import ./names { is_in_another_document }
import ./number_lists { after_caption, after_joint, after_tail, is_range, read_numbers }
import ./numbers { division_of }
import ./predicates
import ./sentences { Sentence }

// `at` is the number after a word such as "Schedule", which is its `name`.
pub fn read_numbered_schedules(
  context: Context,
  sentence: Sentence,
  at: Int,
  name: Str,
) -> Citation? {
  listed = read_names(context, sentence, at, name)
  end = (try listed.last()).end
  if is_in_another_document(sentence, end) {
    return citations.outside(context.here, sentence, listed, end)
  }

  citation_of(context, sentence, listed, end)
}

fn read_names(context: Context, sentence: Sentence, at: Int, name: Str) -> List<Member> {
  is_plural = sentence.at(at - 1).ends_with("s")
  var listed = List<Member>(), next = at, joint = ""
  while sentence.tokens.get(next) is some(token) and numbers.is_schedule_number(token.written) {
    end = after_caption(context, sentence, next + 1)
    listed.push(Member { labels: ["{name} {token.written}"], joint, end })
    next = after_joint(sentence, after_tail(context, sentence, end)) else break
    joint = sentence.at(next - 1)

    // "Annex 1 to Annex 3" is a range, but "Annex 1 to Schedule 3" isn't.
    is_part = name == "Part" and sentence.at(next) == "part" and joint != ","
    is_repeated = is_part or (is_range(joint) and numbers.schedule_word(sentence.at(next)) == name)
    if is_repeated { next += 1 } else if not is_plural { break }
  }

  listed
}

// Reads "Part 2 of Schedule 1", or just "Part 2". Only a schedule has Parts, so it's none for any
// other kind. In an exception, `within` has the clauses that it's an exception to.
pub fn read_parts(context: Context, sentence: Sentence, at: Int, within: [Text]?) -> Citation? {
  names = read_names(context, sentence, at, "Part")
  end = (try names.last()).end
  if read_schedule_after(context, sentence, end) is some(schedule) {
    label = schedule.labels.first() else return schedule
    return parts_of(context, sentence, label, names, schedule.end)
  }

  if sentence.at(end) == "of" { return none }
  near =
    within?.last_where(label => division_of(label) == :schedule) else context.here.around(:schedule)
  listed = names.map(it => Member {
    ..it,
    labels: labels.parts_named(context.here.outline, it.labels[0], near),
  })

  if listed.any(it => it.labels.is_empty()) { return none }

  cited = citation_of(context, sentence, listed, sentence.skip(end, number_lists.places))
  is_near = near is some(schedule) and cited.labels.all(label => label.starts_with("{schedule} "))
  if is_near { cited } else { Citation { ..cited, guess: :unplaced } }
}

fn read_schedule_after(context: Context, sentence: Sentence, at: Int) -> Citation? {
  start = try sentence.after_any(at, ["of", "in", "to", "of this", "in this"])
  name = try numbers.schedule_word(sentence.at(start))
  if read_numbered_schedules(context, sentence, start + 1, name) is some(numbered) {
    return numbered
  }

  if sentence.at(start - 1) != "this" { return none }
  Citation { end: start + 1, labels: [try context.here.around(:schedule)] }
}

fn parts_of(
  context: Context,
  sentence: Sentence,
  schedule: Str,
  names: [Member],
  end: Int,
) -> Citation {
  listed = names.map(it => Member { ..it, labels: ["{schedule} {it.labels[0]}"] })
  citation_of(context, sentence, listed, end)
}

// Reads the rest of "Schedule 1, Part 2, paragraph 3" or "Article II, Section 3", whose first word
// is at `start`.
pub fn narrowed(
  context: Context,
  sentence: Sentence,
  start: Int,
  take whole: Citation,
) -> Citation {
  [outer] = whole.labels else return whole
  at = sentence.after(whole.end, ",") else whole.end
  word = sentence.at(at).trim_suffix("s")
  inner = if word == "part" and division_of(outer) == :schedule {
    names = read_names(context, sentence, at + 1, "Part")
    parts_of(context, sentence, outer, names, (names.last() else return whole).end)
  } else if word is "paragraph" | "para" | "section" {
    read_counted_in(context, sentence, at, outer) else return whole
  } else {
    return whole
  }

  // After a comma, that could instead be the next in a list, or the start of a statement.
  is_apart = if word == "part" or division_of(outer) is some(:article | :part) {
    has_owner(sentence, inner.end)
      or is_in_another_document(sentence, inner.end)
      or (predicates.begins_verb(sentence, inner.end)
        and at > whole.end
        and sentence.at(start - 1) is not "" | "," | ";" | ":" | "and" | "that")
  } else {
    sentence.at(at) != word
      or inner.end > after_caption(context, sentence, at + 2)
      or not context.here.outline.has(inner.labels[0])
      or (at > whole.end and sentence.kind_at(inner.end) == :word)
  }

  if is_apart { return whole }
  if word == "part" { return narrowed(context, sentence, start, inner) }
  Citation { ..inner, end: sentence.skip(inner.end, number_lists.places) }
}

// This only looks ahead, so that a long run of "of"s can't overflow the stack.
fn has_owner(sentence: Sentence, at: Int) -> Bool {
  word = sentence.at(sentence.after_any(at, ["of", "in", "of this"]) else return false)
  numbers.takes_number(word) or word == "part"
}

// Reads the numbers after the word at `at`, as ones that are counted within `outer`.
fn read_counted_in(context: Context, sentence: Sentence, at: Int, outer: Str) -> Citation? {
  (written, end) = try read_numbers(context, sentence, at + 1, sentence.at(at))
  var listed = List<Member>()
  for each in written {
    number = context.here.as_numbered(each.number, sentence.is_shouted(at))
    found: List<Text> = if number.starts_with("(") {
      [context.here.label_of_item(number, (try listed.last()).labels[0])]
    } else {
      try context.here.labels_within(outer, number, sentence.at(at))
    }

    listed.push(Member { labels: found, joint: each.joint, end: each.end })
  }

  citation_of(context, sentence, listed, end)
}

// Reads the "of Schedule 1" or "of clause 9.1" that says where the numbers before it are.
pub fn read_owner(context: Context, sentence: Sentence, at: Int, is_item: Bool) -> Citation? {
  word = sentence.at(at + 1)
  is_division = numbers.schedule_word(word) is not none or word is "part" | "article"
  if sentence.at(at) != "of" and (sentence.at(at) != "in" or not is_division) { return none }

  if not numbers.is_clause_word(word) and not numbers.is_clause_word(sentence.at(at + 2)) {
    return citations.read_one(context, sentence, at + 1, false, none)
  }

  start = if word == "this" { at + 2 } else { at + 1 }
  noun = sentence.at(start)
  (written, end) = read_numbers(context, sentence, start + 1, none) else {
    if word != "this" { return none }
    article = if noun == "article" { context.here.around(:article) } else { none }
    return Citation { end: start + 1, labels: if article is some(it) { [it] } else { [] } }
  }

  if not is_item and noun != "article" { return Citation { end } }

  // Each further owner has to be of a larger kind, so a long run of "of"s can't overflow the stack.
  next = sentence.at(end + 1)
  is_larger = numbers.schedule_word(next) is not none
    or next == "part"
    or (next == "article" and noun != "article")
  outer = if is_larger { read_owner(context, sentence, end, false) } else { none }
  number = written[0].number
  found =
    outer?.labels.flat_map(label => context.here.labels_within(label, number, noun) else []) else []
  labels = if found.is_empty() { context.here.labels_of_number(number, noun) } else { found }
  if outer is some(it) and it.is_outside { return it }
  Citation {
    end: outer?.end else end,
    labels,
    guess: if labels.size > 1 { some(:unplaced) } else { outer?.guess },
  }
}
