// Reads the words that name clauses, such as "clauses 9.1 to 9.3 (other than 9.2(a))".
import ./labels { Here }
import ./list_ends { Joint, Role, joint_at, verbs }
import ./names { after_contract, contract_words }
import ./number_lists {
  after_caption, after_clause_word, after_joint, is_amount, is_range, read_numbers,
}
import ./numbers
import ./sentences { Sentence }

pub data Citation {
  // The token after its last.
  end: Int,
  labels: List<Text> = [],
  exceptions: List<Text> = [],
  // It says "this Agreement" or the like.
  is_everything: Bool = false,
  // It has a number, so it's a reference even with no word such as "subject to" before it.
  is_numbered: Bool = false,
  // It says "this clause".
  is_own: Bool = false,
  // It says "the foregoing", which could mean several things.
  is_vague: Bool = false,
  // It names part of another document, as "section 2 of the Act" does.
  is_outside: Bool = false,
  joints: List<Joint> = [],
}

// Words that lead up to a clause's number without changing what's meant, as in "subject to the
// limits set out in clause 9".
const lead_ins: List<Text> = [
  "the", "any", "all", "every", "each", "both", "either", "other", "anything", "everything", "else",
  "elsewhere", "rest", "remainder", "remaining", "provision", "provisions", "term", "terms",
  "condition", "conditions", "part", "parts", "requirements", "operation", "generality", "limit",
  "limits", "limitation", "limitations", "cap", "caps", "exclusion", "exclusions", "exception",
  "exceptions", "restriction", "restrictions", "indemnity", "indemnities", "liability", "contrary",
  "conflicting", "inconsistent", "express", "expressly", "specifically", "otherwise", "always",
  "only", "contained", "provided", "stated", "specified", "described", "permitted", "required",
  "set", "out", "forth", "and", "to", "of", "in", "on", "by", "for", "under",
]

pub const excepting: List<Text> = [
  "other than", "except", "excepting", "excluding", "save", "apart from", "but not",
  "and not", "but excluding", "not including", "with the exception of",
]

// Reads a list of citations, and the exceptions that follow it.
pub fn read(here: Here, sentence: Sentence, at: Int) -> Citation? {
  with_exceptions(here, sentence, try read_list(here, sentence, at, :mention, none), :object)
}

// Reads what a phrase such as "subject to" is about. That may have words leading up to it, or be a
// number with no "clause" before it, or sweep in the whole contract without naming it.
pub fn read_object(here: Here, sentence: Sentence, at: Int, role: Role = :object) -> Citation? {
  end = after_lead_in(here, sentence, at)
  list = read_list(here, sentence, end, role, none) else try read_sweep(sentence, at, end)
  with_exceptions(here, sentence, list, role)
}

fn after_lead_in(here: Here, sentence: Sentence, at: Int) -> Int {
  var end = at
  while sentence.after(end, "other than") is none {
    is_any_clause = is_bare_clause_word(sentence, end) and sentence.at(end - 1) is "other" | "any"
    if lead_ins.has(sentence.at(end)) or is_any_clause {
      end += 1
    } else {
      end = after_alternative(here, sentence, at, end) else break
    }
  }

  end
}

fn is_bare_clause_word(sentence: Sentence, at: Int) -> Bool {
  numbers.is_clause_word(sentence.at(at)) and sentence.kind_at(at + 1) is not some(:number | :item)
}

// Skips the "or condition" of "any term or condition of…". In "any other provision or any cap in
// clause 4", the lead-in that began at `from` is complete, and the "or" starts something new.
fn after_alternative(here: Here, sentence: Sentence, from: Int, at: Int) -> Int? {
  if here.is_first_edition or at == from or sentence.at(at) is not "or" | "and/or" { return none }

  word = sentence.at(at + 1)
  if word.trim_suffix("s") is "term" | "condition" | "provision" { return at + 2 }
  if is_bare_clause_word(sentence, at + 1)
      and read_one(here, sentence, at + 1, false, none) is none {
    return at + 2
  }

  if word == "the" or not lead_ins.has(word) or read_sweep(sentence, from, at) is not none {
    return none
  }

  at + 1
}

// Whether the word here leads up to a citation, or ends one.
pub fn is_set_word(sentence: Sentence, at: Int) -> Bool {
  word = sentence.at(at)
  word == "or"
    or lead_ins.has(word)
    or verbs.has(word)
    or sentence.after_any(at, excepting) is not none
}

// Reads "any other provision" or "anything to the contrary", unless that goes on to say where, as
// with "in the Order Form".
fn read_sweep(sentence: Sentence, from: Int, to: Int) -> Citation? {
  var end = to
  while end > from
      and sentence.at(end - 1) is "the" | "any" | "all" | "each" | "either" | "and" | "liability" {
    end -= 1
  }

  if sentence.at(end - 1) is "in" | "of" | "under" | "by" | "on" { return none }
  words = sentence.tokens[from..end].map(token => token.text)
  is_general = words.any(word => word is "any" | "all" | "every" | "other")
  names_provisions =
    words.any(word => word is "provision" | "provisions" or numbers.is_clause_word(word))
  names_terms = words.any(word => word is "term" | "terms")
  is_complete = sentence.kind_at(end) != :word or words.has("contrary") or words.has("else")
  is_anything = words.has("anything") or words.has("everything")
  if (is_general and names_provisions)
      or (is_complete and (is_anything or (is_general and names_terms))) {
    return Citation { end, is_everything: true }
  }

  none
}

fn with_exceptions(here: Here, sentence: Sentence, take list: Citation, role: Role) -> Citation {
  open = sentence.at(list.end)
  start = if open is "(" | "," { list.end + 1 } else { list.end }
  after = sentence.after_any(start, excepting) else return list
  excepted = read_list(
    here,
    sentence,
    after_lead_in(here, sentence, after),
    role,
    list.labels.last(),
  ) else return list
  if excepted.labels.is_empty() { return list }

  is_closed = open == "(" and sentence.at(excepted.end) == ")"
  Citation {
    ..list,
    exceptions: excepted.labels,
    end: excepted.end + if is_closed { 1 } else { 0 },
  }
}

fn read_list(here: Here, sentence: Sentence, at: Int, role: Role, within: Str?) -> Citation? {
  run = try read_run(here, sentence, at, role != :mention, within)
  end = list_ends.early_end(here, sentence, run.joints, run.end, role) else return run
  read_run(here, sentence.before(end), at, role != :mention, within)
}

// Reads as many citations as are joined together, whether or not they're all one list.
fn read_run(here: Here, sentence: Sentence, at: Int, allows_bare: Bool, within: Str?) -> Citation? {
  var run = try read_one(here, sentence, at, allows_bare, within)
  loop {
    joint = joint_at(sentence, run.end)
    if not joint.has_comma and not joint.has_word { return run }

    word = if joint.has_comma { run.end + 1 } else { run.end }
    start = if joint.has_word { after_lead_in(here, sentence, word + 1) } else { word }
    next = read_one(here, sentence, start, false, within) else return run
    if joint.has_comma and not next.is_numbered { return run }
    run.joints.push(joint)
    run = joined(run, next)
  }
}

pub fn joined(take one: Citation, next: Citation) -> Citation {
  Citation {
    end: next.end,
    labels: one.labels + next.labels.filter(label => not one.labels.has(label)),
    is_everything: one.is_everything or next.is_everything,
    is_numbered: one.is_numbered or next.is_numbered,
    is_own: one.is_own and next.is_own,
    is_vague: one.is_vague or next.is_vague,
    is_outside: one.is_outside and next.is_outside,
    joints: one.joints + next.joints,
  }
}

fn read_one(here: Here, sentence: Sentence, at: Int, allows_bare: Bool, within: Str?) -> Citation? {
  word = sentence.at(at)
  if after_contract(here, sentence, at) is some(end) {
    return Citation { end, is_everything: true }
  }

  if word == "this" { return read_own(here, sentence, at + 1) }
  if word is "foregoing" | "above" | "preceding" and sentence.at(at - 1) == "the" {
    return read_foregoing(here, sentence, at + 1)
  }

  if numbers.schedule_word(word) is some(name) {
    return read_schedules(here, sentence, at + 1, name)
  }

  if numbers.is_clause_word(word) {
    return read_clauses(here, sentence, after_clause_word(sentence, at), word, within)
  }

  is_plainly_a_clause = word.has('.') or word.has('(') or sentence.at(at + 1) == ")"
  if allows_bare and is_plainly_a_clause and not is_amount(sentence, at) {
    return read_clauses(here, sentence, at, "clause", within)
  }

  none
}

// `at` is the word after "this".
fn read_own(here: Here, sentence: Sentence, at: Int) -> Citation? {
  word = sentence.at(at)
  is_schedule = numbers.schedule_word(word) is not none
  if not is_schedule and not numbers.is_clause_word(word) and word != "provision" { return none }
  if read_one(here, sentence, at, false, none) is some(numbered) {
    return Citation { ..numbered, is_own: numbered.labels.all(label => here.is_within(label)) }
  }

  label = if is_schedule {
    try here.schedule()
  } else if word == "article" {
    here.outermost()
  } else if word.starts_with("sub") or word is "paragraph" | "provision" {
    "{here.label()}"
  } else {
    here.numbered()
  }

  Citation { end: at + 1, labels: [label], is_own: true }
}

fn read_foregoing(here: Here, sentence: Sentence, at: Int) -> Citation? {
  // After a clause's first sentence, "the foregoing" is that clause's own words.
  is_opening =
    here.outline.paragraphs.any(it => it.is_first and it.extent.from == sentence.whole().from)
  names_clause = numbers.is_clause_word(sentence.at(at))
  if sentence.at(at) is "sentence" | "sentences" or not (is_opening or names_clause) { return none }

  Citation {
    end: if names_clause { at + 1 } else { at },
    labels: [try here.previous()],
    is_vague: true,
  }
}

fn read_schedules(here: Here, sentence: Sentence, at: Int, name: Str) -> Citation? {
  is_plural = sentence.at(at - 1).ends_with("s")
  var listed = List<(Text, Text)>(), end = at, next = at, joint = ""
  while sentence.tokens.get(next) is some(token) and numbers.is_schedule_number(token.written) {
    listed.push(("{name} {token.written}", joint))
    end = after_caption(sentence, next + 1)
    next = after_joint(sentence, end) else break
    joint = sentence.at(next - 1)

    // "Annex 1 to Annex 3" is a range, but "Annex 1 to Schedule 3" isn't.
    is_repeated = is_range(joint) and numbers.schedule_word(sentence.at(next)) == name
    if is_repeated and not here.is_first_edition { next += 1 } else if not is_plural { break }
  }

  if listed.is_empty() { return none }
  if is_in_another_document(sentence, end) {
    return Citation { end, is_numbered: true, is_outside: true }
  }

  Citation { end, labels: spelled_out(here, listed), is_numbered: true }
}

// Reads the numbers that follow `word`, which is "clause" or the like.
fn read_clauses(here: Here, sentence: Sentence, at: Int, word: Str, within: Str?) -> Citation? {
  (written, after) = try read_numbers(here, sentence, at, word)
  joints = written.filter_map(it => it.parting)
  if is_in_another_document(sentence, after) {
    // In "Section 2.1 and Section 365 of the Code", only the second is numbered as a statute is.
    dotted = written.find_last_where(it => it.number.has('.'))
    if dotted is some(index) and written.get(index + 1)?.parting is some(joint) {
      return read_clauses(here, sentence.before(joint.at), at, word, within)
    }

    return Citation { end: after, is_numbered: true, is_outside: true, joints }
  }

  // This is the "Schedule 1" of "paragraph 2 of Schedule 1", or the "9.1" of "(a) of clause 9.1".
  owner = read_owner(here, sentence, after, written[0].number.starts_with("("))
  owner_label = owner?.labels.first()

  var listed = List<(Text, Text)>()
  for each in written {
    label = if each.number.starts_with("(") {
      here.label_of_item(each.number, listed.last()?.0 else owner_label else within)
    } else if owner_label is some(schedule) and not schedule[0].is_digit() {
      numbers.paragraph_label(schedule, each.number)
    } else {
      here.label_of_number(each.number, is_paragraph: owner is none and word.contains("para"))
    }

    listed.push((label, each.joint))
  }

  labels = spelled_out(here, listed)

  // In "Section 2.1 and Section 3 of Exhibit A", the 2.1 is the contract's if the exhibit has none.
  is_astray =
    owner_label is not none and not word.contains("para") and here.outline.find(labels[0]) is none
  if is_astray and joints.first() is some(joint) {
    return read_clauses(here, sentence.before(joint.at), at, word, within)
  }

  end = sentence.skip(owner?.end else after, ["above", "below", "hereof", "herein"])
  Citation { end, labels, is_numbered: true, joints }
}

fn read_owner(here: Here, sentence: Sentence, at: Int, is_item: Bool) -> Citation? {
  word = sentence.at(at + 1)
  if sentence.at(at) != "of" and (sentence.at(at) != "in" or numbers.schedule_word(word) is none) {
    return none
  }

  if not numbers.is_clause_word(word) and not numbers.is_clause_word(sentence.at(at + 2)) {
    return read_one(here, sentence, at + 1, false, none)
  }

  // This goes no further than one clause, so that a long run of "of"s can't overflow the stack.
  if word == "this" and sentence.kind_at(at + 3) is not some(:number | :item) {
    return Citation { end: at + 3 }
  }

  (written, end) = try read_numbers(here, sentence, at + if word == "this" { 3 } else { 2 }, none)
  Citation {
    end,
    labels: if is_item { [here.label_of_number(written[0].number, false)] } else { [] },
  }
}

// Spells out a list's ranges. Each label comes with the word that joins it to the one before.
fn spelled_out(here: Here, listed: [(Text, Text)]) -> List<Text> {
  var all = List<Text>()
  for index, (label, joint) in listed {
    added: List<Text> = if is_range(joint) {
      labels.through(here.outline, listed[index - 1].0, label)
    } else {
      [label]
    }

    all.append(added.filter(other => not all.has(other)))
  }

  all
}

fn is_in_another_document(sentence: Sentence, at: Int) -> Bool {
  if sentence.at(at) is "gdpr" | "thereof" { return true }
  if sentence.at(at) != "of" { return false }

  name = sentence.skip(at + 1, ["the", "that", "any", "each", "an", "a"])
  word = sentence.at(name)
  sentence.is_capitalized(name)
    and word is not "this" | "these"
    and not contract_words.has(word)
    and not numbers.is_clause_word(word)
    and numbers.schedule_word(word) is none
}
