// Reads the words that name clauses, such as "clauses 9.1 to 9.3 (other than 9.2(a))".
import ./contexts { Context }
import ./cues
import ./divisions { narrowed, read_numbered_schedules, read_owner, read_parts }
import ./exceptions
import ./general_words { after_lead_in, read_after_document, read_general, read_last_general }
import ./groups
import ./labels { Here }
import ./list_ends { Joint, Role, joint_at }
import ./names { after_contract, is_in_another_document }
import ./number_lists {
  after_caption, after_clause_word, after_joint, is_amount, is_range, read_numbers,
}
import ./numbers
import ./references { Doubt, Handover }
import ./sentences { Sentence }
import ./tails

pub data Citation {
  // The token after its last.
  end: Int,
  labels: List<Text> = [],
  exceptions: List<Text> = [],
  // What its brackets give as examples, before the end of the list.
  examples: List<Text> = [],
  // It's general wording, such as "this Agreement" or "any other provision".
  is_general: Bool = false,
  // It has a number, so it's a reference even with no word such as "subject to" before it.
  is_numbered: Bool = false,
  // It says "this clause".
  is_own: Bool = false,
  // It says "the Schedules" or the like.
  is_group: Bool = false,
  // It says "the other Schedules", which leaves out the one that it's ranked against.
  is_others: Bool = false,
  // It says "the foregoing", which could mean several things.
  is_vague: Bool = false,
  // It names part of another document, as "section 2 of the Act" does.
  is_outside: Bool = false,
  // More of the list seems to follow words that couldn't be read.
  is_cut_short: Bool = false,
  // One of its exceptions was put in words that could mean less than the whole of that clause.
  has_loose_exception: Bool = false,
  // Why it may not mean the clauses that it's taken to.
  guess: Doubt? = none,
  // How it came to be a subject, if the sentence hands it the priority.
  handover: Handover? = none,
  // The places where the list could have ended.
  joints: List<Joint> = [],
}

// Reads a list of citations, and the exceptions that follow it.
pub fn read(context: Context, sentence: Sentence, at: Int) -> Citation? {
  tails.end_mention(context, sentence, try read_list(context, sentence, at, :mention, none))
}

// Reads numbers whose `word`, such as "clauses", came earlier in the sentence.
pub fn read_after(context: Context, sentence: Sentence, at: Int, word: Str) -> Citation? {
  tails.end_mention(context, sentence, try read_clauses(context, sentence, at, word, none))
}

// Reads what a phrase such as "subject to" is about. That may have words leading up to it, or be a
// number with no "clause" before it, or be general wording that names no clause.
pub fn read_object(
  context: Context,
  sentence: Sentence,
  at: Int,
  role: Role = :object,
) -> Citation? {
  end = after_lead_in(context, sentence, at)
  list = read_list(context, sentence, end, role, none)
    else read_general(sentence, at, end)
    else try read_after_document(context, sentence, end)
  tails.end_link(context, sentence, list, role)
}

// Reads what follows words such as "other than", which make an exception to `within`.
pub fn read_excepted(
  context: Context,
  sentence: Sentence,
  at: Int,
  role: Role,
  within: [Text],
) -> Citation? {
  start = after_lead_in(context, sentence, exceptions.after_words(sentence, at))
  list = try read_list(context, sentence, start, role, within)

  // Its examples are excepted too. Its own exceptions count for nothing, but any that's missing has
  // to be listed.
  others =
    list.examples.filter(it => not list.labels.any(outer => context.here.outline.is_in(it, outer)))
  missing = list.exceptions.filter(label => not context.here.outline.has(label))
  Citation { ..list, labels: merged(merged(list.labels, others), missing) }
}

pub fn starts_at(context: Context, sentence: Sentence, at: Int) -> Bool {
  read_one(context, sentence, at, false, none) is not none
}

fn read_list(
  context: Context,
  sentence: Sentence,
  at: Int,
  role: Role,
  within: [Text]?,
) -> Citation? {
  // In "despite anything to the contrary clause 4 applies", the clause begins a new statement.
  follows_general = sentence.at(at - 1) == "contrary" and sentence.at(at) is not "herein" | "hereof"
  if follows_general and role == :object { return none }

  run = try read_run(context, sentence, at, role != :mention, within)
  after = tails.read_rest(context, sentence, run.end).end
  end = list_ends.early_end(sentence, run.joints, after, role) else return run
  read_run(context, sentence.before(end), at, role != :mention, within)
}

// Reads as many citations as are joined together, whether or not they're all one list.
fn read_run(
  context: Context,
  sentence: Sentence,
  at: Int,
  allows_bare: Bool,
  within: [Text]?,
) -> Citation? {
  var run = try read_one(context, sentence, at, allows_bare, within)
  loop {
    tail = tails.read(context, sentence, run.end, run.labels)
    if tail.exception is some(it) and not it.labels.is_empty() {
      run = Citation { ..run, end: it.end, exceptions: merged(run.exceptions, it.labels) }
    }

    if read_addition(context, sentence, run.end, within) is some(added) {
      run = joined(run, added)
      continue
    }

    joint = joint_at(sentence, tail.end)
    if not joint.has_comma and not joint.has_word { return run }

    word = if joint.has_comma { joint.at + 1 } else { joint.at }
    start = if joint.has_word { after_lead_in(context, sentence, word + 1) } else { word }
    may_be_general = allows_bare and joint.has_word and within is none
    general = if may_be_general { read_last_general(sentence, word + 1, start) } else { none }
    next = read_one(context, sentence, start, false, within) else general else return run
    is_the_rest =
      may_be_general and next.is_general and sentence.at(word) == "or" and start > word + 2
    if joint.has_comma and not next.is_numbered and not is_the_rest { return run }
    run.joints.push(joint)
    if tail.example is some(it) { it.add_to(context, sentence, copy run.labels, edit run) }
    run = joined(run, next)
  }
}

// Reads more of a list that's in brackets, as in "clause 4 (and clause 5)".
fn read_addition(context: Context, sentence: Sentence, at: Int, within: [Text]?) -> Citation? {
  start = try sentence.after_any(at, ["( and", "( or"])
  end = after_lead_in(context, sentence, start)
  added = read_one(context, sentence, end, true, within) else try read_general(sentence, start, end)
  Citation { ..added, end: try sentence.after(added.end, ")") }
}

pub fn merged(labels: [Text], more: [Text]) -> List<Text> {
  labels + more.filter(label => not labels.has(label))
}

pub fn joined(take one: Citation, next: Citation) -> Citation {
  Citation {
    end: next.end,
    labels: merged(one.labels, next.labels),
    exceptions: merged(one.exceptions, next.exceptions),
    examples: merged(one.examples, next.examples),
    is_general: one.is_general or next.is_general,
    is_numbered: one.is_numbered or next.is_numbered,
    is_own: one.is_own and next.is_own,
    is_group: one.is_group or next.is_group,
    is_others: one.is_others or next.is_others,
    is_vague: one.is_vague or next.is_vague,
    has_loose_exception: one.has_loose_exception or next.has_loose_exception,
    guess: one.guess else next.guess,
    is_outside: one.is_outside and next.is_outside,
    joints: one.joints + next.joints,
  }
}

pub fn read_one(
  context: Context,
  sentence: Sentence,
  at: Int,
  allows_bare: Bool,
  within: [Text]?,
) -> Citation? {
  word = sentence.at(at)
  if after_contract(sentence, at) is some(end) { return Citation { end, is_general: true } }

  if context.side is not none and groups.read_schedules(context, sentence, at) is some(all) {
    return all
  }

  if word == "this" { return read_own(context, sentence, at + 1) }
  if word is "foregoing" | "above" | "preceding" and sentence.at(at - 1) == "the" {
    return read_foregoing(context.here, sentence, at + 1)
  }

  if numbers.schedule_word(word) is some(name) {
    return narrowed(
      context,
      sentence,
      at,
      try read_numbered_schedules(context, sentence, at + 1, name),
    )
  }

  if word is "part" | "parts" {
    return narrowed(context, sentence, at, try read_parts(context, sentence, at + 1, within))
  }

  if numbers.is_clause_word(word) {
    cited = read_clauses(context, sentence, after_clause_word(sentence, at), word, within)
      else return read_gap(context, sentence, at)
    return if word == "article" { narrowed(context, sentence, at, cited) } else { cited }
  }

  is_plainly_a_clause = word.has('.') or word.has('(') or sentence.at(at + 1) == ")"
  if allows_bare and is_plainly_a_clause and not is_amount(sentence, at) {
    return read_clauses(context, sentence, at, "clause", within)
  }

  none
}

const most_gap_tokens = 4

// Reads "clause [●]", or what Word leaves when a cross-reference has lost its target. The words
// themselves stand for the label that's missing. A number in the brackets is read as that number.
fn read_gap(context: Context, sentence: Sentence, at: Int) -> Citation? {
  if sentence.after(at + 1, "error ! reference source not found") is some(end) {
    return Citation { end, labels: ["clause Error! Reference source not found"], is_numbered: true }
  }

  start = try sentence.after(at + 1, "[")
  close = try sentence.find_any(start, start + most_gap_tokens, ["]"])
  if is_in_another_document(sentence, close + 1) {
    return Citation { end: close + 1, is_numbered: true, is_outside: true }
  }

  if sentence.kind_at(start) != :word
      and read_clauses(context, sentence.before(close), start, sentence.at(at), none)
        is some(cited) {
    return Citation { ..cited, end: close + 1 }
  }

  gap = if start == close {
    " "
  } else {
    sentence.tokens[start..close].map(token => token.written).join(" ")
  }

  Citation { end: close + 1, labels: ["clause [{gap}]"], is_numbered: true }
}

// `at` is the word after "this".
fn read_own(context: Context, sentence: Sentence, at: Int) -> Citation? {
  here = context.here
  word = sentence.at(at)
  is_schedule = numbers.schedule_word(word) is not none
  if not numbers.takes_number(word) and word is not "provision" | "part" { return none }
  if read_one(context, sentence, at, false, none) is some(numbered) {
    return Citation { ..numbered, is_own: numbered.labels.all(label => here.is_within(label)) }
  }

  is_rest = general_words.leads_to_rest(sentence, at - 1)
    or cues.after_provides_otherwise(sentence, at + 1) is not none
  if is_rest and word is "clause" | "section" | "paragraph" {
    return Citation {
      end: at + 1,
      labels: [here.outermost()],
      is_own: true,
      guess: :rest_of_clause,
    }
  }

  label = if is_schedule {
    try here.around(:schedule)
  } else if word == "part" {
    try here.around(:part)
  } else if word == "article" {
    here.outermost()
  } else if word.starts_with("sub") or word is "paragraph" | "provision" {
    "{here.label()}"
  } else {
    here.numbered()
  }

  Citation { end: at + 1, labels: [label], is_own: true }
}

fn read_foregoing(here: Here, sentence: Sentence, at: Int) -> Citation? {
  // After a clause's first sentence, "the foregoing" is that clause's own words.
  is_opening =
    here.outline.paragraphs.any(it => it.is_first and it.extent.from == sentence.whole().from)
  names_clause = numbers.is_clause_word(sentence.at(at))
  if sentence.at(at) is "sentence" | "sentences" or not (is_opening or names_clause) { return none }

  Citation {
    end: if names_clause { at + 1 } else { at },
    labels: [try here.previous()],
    is_vague: true,
  }
}

// Reads the numbers that follow `word`, which is "clause" or the like. In an exception, `within`
// has the clauses that it's an exception to.
fn read_clauses(
  context: Context,
  sentence: Sentence,
  at: Int,
  word: Str,
  within: [Text]?,
) -> Citation? {
  here = context.here
  (written, after) = try read_numbers(context, sentence, at, word)
  joints = written.filter_map(it => it.parting)
  is_thereof = within is not none and sentence.at(after) == "thereof"

  // This is the "Schedule 1" of "paragraph 2 of Schedule 1", or the "9.1" of "(a) of clause 9.1".
  owner = read_owner(context, sentence, after, written[0].number.starts_with("("))
  is_in_part = owner is not none and sentence.at(after + 1) == "part"
  is_outside = is_in_another_document(sentence, after) and not is_thereof and not is_in_part

  // In "Section 2.1 and Section 365 of the Code", only the second is numbered as a statute is.
  dotted = written.find_last_where(it => it.number.has('.'))
  if is_outside and dotted is some(index) and written.get(index + 1)?.parting is some(joint) {
    return read_clauses(context, sentence.before(joint.at), at, word, within)
  }

  if owner is some(it) and it.is_outside { return Citation { ..it, joints } }

  // "Paragraph 2 of this Agreement" is the contract's, and a bare "2.1" has no word to go by.
  is_said = sentence.find_any(at - 2, at, [word]) is not none
  said = if numbers.is_article_word(word) or (owner is none and is_said) {
    word
  } else if owner is none {
    ""
  } else {
    "clause"
  }

  owners = owner?.labels else []
  outer = if owner is none { within else [] } else { [] }
  var listed = List<Member>()
  for each in written {
    number = here.as_numbered(each.number, sentence.is_shouted(at - 1))
    inner = owners.flat_map(label => here.labels_within(label, number, word) else [])
    just_cited = listed.last()?.labels.first() else owners.first() else within?.last()
    found: List<Text> = if number.starts_with("(") {
      [here.label_of_item(number, just_cited)]
    } else if not inner.is_empty() {
      inner
    } else {
      exceptions.inner_labels(here, outer, word, number, is_thereof)
        else here.labels_of_number(number, said)
    }

    listed.push(Member { labels: found, joint: each.joint, end: each.end })
  }

  if is_outside {
    return Citation { ..outside(here, sentence, listed, after), joints }
  }

  if owner is some(it) and not it.is_general and is_in_another_document(sentence, it.end) {
    return Citation { ..outside(here, sentence, listed, it.end), joints }
  }

  // In "Section 2.1 and Section 3 of Exhibit A", the 2.1 is the contract's if the exhibit has none.
  is_astray = not owners.is_empty()
    and not word.contains("para")
    and not here.outline.has(listed[0].labels[0])
  if is_astray and joints.first() is some(joint) {
    return read_clauses(context, sentence.before(joint.at), at, word, within)
  }

  end = if is_thereof {
    after + 1
  } else {
    sentence.skip(owner?.end else after, number_lists.places)
  }

  cited = citation_of(context, sentence, listed, end)
  Citation { ..cited, joints, guess: cited.guess else owner?.guess }
}

// What one of a list's numbers may mean, the word that joins it to the one before, and the token
// after it.
pub data Member { labels: List<Text>, joint: Text, end: Int }

// Spells out a list's ranges, and gathers the exceptions and examples that come before its end.
pub fn citation_of(context: Context, sentence: Sentence, listed: [Member], end: Int) -> Citation {
  var citation = Citation {
    end,
    is_numbered: true,
    guess: guess_at(context.here, sentence, listed, end),
  }

  for index, it in listed {
    added: List<Text> = if is_range(it.joint) {
      merged(
        labels.through(context.here.outline, listed[index - 1].labels[0], it.labels[0]),
        it.labels,
      )
    } else {
      it.labels
    }

    citation.labels = merged(citation.labels, added)
    open = number_lists.after_inclusive(sentence, it.end)
    if open >= end { continue }

    tail = tails.read(context, sentence, open, added)
    if tail.exception is some(exception) {
      citation.exceptions = merged(citation.exceptions, exception.labels)
    }

    if tail.example is some(example) and example.open < end {
      example.add_to(context, sentence, added, edit citation)
    }
  }

  citation
}

// The same for a list that's taken to be another document's.
pub fn outside(here: Here, sentence: Sentence, listed: [Member], end: Int) -> Citation {
  guess = guess_at(here, sentence, listed, end)
  Citation {
    end,
    is_numbered: true,
    is_outside: true,
    guess: if guess == :unplaced { none } else { guess },
  }
}

fn guess_at(here: Here, sentence: Sentence, listed: [Member], end: Int) -> Doubt? {
  if names.after_document(sentence, end) is not none
      and listed.any(it => here.outline.has(it.labels[0])) {
    return :named_document
  }

  if listed.any(it => it.labels.size > 1) { some(:unplaced) } else { none }
}
