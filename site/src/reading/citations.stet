// Reads the words that name clauses, such as "clauses 9.1 to 9.3 (other than 9.2(a))".
import ./labels { Here }
import ./number_lists { Written, after_caption, after_joint, is_amount, read_numbers }
import ./numbers
import ./sentences { Sentence }

pub data Citation {
  // The token after its last.
  end: Int,
  labels: List<Text> = [],
  exceptions: List<Text> = [],
  // It says "this Agreement" or the like.
  is_everything: Bool = false,
  // It has a number, so it's a reference even with no word such as "subject to" before it.
  is_numbered: Bool = false,
  // It says "this clause".
  is_own: Bool = false,
  // It says "the foregoing", which could mean several things.
  is_vague: Bool = false,
  // It names part of another document, as "section 2 of the Act" does.
  is_outside: Bool = false,
}

// Words that lead up to a clause's number without changing what's meant, as in "subject to the
// limits set out in clause 9".
pub const lead_ins: List<Text> = [
  "the", "any", "all", "every", "each", "both", "either", "other", "anything", "everything", "else",
  "elsewhere", "rest", "remainder", "remaining", "provision", "provisions", "term", "terms",
  "condition", "conditions", "part", "parts", "requirements", "operation", "generality", "limit",
  "limits", "limitation", "limitations", "cap", "caps", "exclusion", "exclusions", "exception",
  "exceptions", "restriction", "restrictions", "indemnity", "indemnities", "liability", "contrary",
  "conflicting", "inconsistent", "express", "expressly", "specifically", "otherwise", "always",
  "only", "contained", "provided", "stated", "specified", "described", "permitted", "required",
  "set", "out", "forth", "and", "to", "of", "in", "on", "by", "for", "under",
]

const contract_words: List<Text> = [
  "agreement", "contract", "deed", "lease", "licence", "license", "addendum", "terms", "conditions",
]

pub const excepting: List<Text> = [
  "other than", "except", "excepting", "excluding", "save", "apart from", "but not",
  "but excluding", "with the exception of",
]

// Reads a list of citations, and the exceptions that follow it. After a phrase such as "subject
// to", a number needs no "clause" before it.
pub fn read(here: Here, sentence: Sentence, at: Int, allows_bare: Bool = false) -> Citation? {
  var citation = try read_list(here, sentence, at, allows_bare, none)
  open = sentence.at(citation.end)
  start = if open is "(" | "," { citation.end + 1 } else { citation.end }
  after = sentence.after_any(start, excepting) else return citation
  excepted = read_list(here, sentence, sentence.skip(after, lead_ins), true, citation.labels.last())
    else return citation
  if excepted.labels.is_empty() { return citation }

  citation.exceptions = excepted.labels
  citation.end = if open == "(" and sentence.at(excepted.end) == ")" {
    excepted.end + 1
  } else {
    excepted.end
  }

  citation
}

const verbs: List<Text> = [
  "shall", "will", "is", "are", "does", "do", "applies", "apply", "prevails", "prevail",
  "overrides", "takes",
]

fn read_list(
  here: Here,
  sentence: Sentence,
  at: Int,
  allows_bare: Bool,
  within: Str?,
) -> Citation? {
  var list = try read_one(here, sentence, at, allows_bare, within)

  // In "subject to clause 4, clause 5 applies", the comma ends the list. So what follows a comma is
  // only kept once an "and" or an "or" has come, and a list with a cue stops short of a verb.
  var pending = copy list
  loop {
    has_comma = sentence.at(pending.end) == ","
    joint = if has_comma { pending.end + 1 } else { pending.end }
    has_word = sentence.at(joint) is "and" | "or" | "and/or" | "nor"
    if not has_comma and not has_word { return list }

    start = if has_word { sentence.skip(joint + 1, lead_ins) } else { joint }
    next = read_one(here, sentence, start, false, within) else return list
    if verbs.has(sentence.at(next.end)) and (allows_bare or has_comma) { return list }
    pending = joined(pending, next)
    if has_word or sentence.at(next.end) is "," | "." | ")" | "" { list = copy pending }
  }
}

fn joined(one: Citation, next: Citation) -> Citation {
  Citation {
    end: next.end,
    labels: one.labels + next.labels.filter(label => not one.labels.has(label)),
    is_everything: one.is_everything or next.is_everything,
    is_numbered: one.is_numbered or next.is_numbered,
    is_own: one.is_own and next.is_own,
    is_vague: one.is_vague or next.is_vague,
    is_outside: one.is_outside and next.is_outside,
  }
}

fn read_one(here: Here, sentence: Sentence, at: Int, allows_bare: Bool, within: Str?) -> Citation? {
  word = sentence.at(at)
  if after_contract(sentence, at) is some(end) { return Citation { end, is_everything: true } }
  if word == "this" { return read_own(here, sentence, at + 1) }
  if word is "foregoing" | "above" | "preceding" and sentence.at(at - 1) == "the" {
    return read_foregoing(here, sentence, at + 1)
  }

  if numbers.schedule_word(word) is some(name) {
    return read_schedules(here, sentence, at + 1, name)
  }

  if numbers.is_clause_word(word) {
    return read_clauses(
      here,
      sentence,
      sentence.skip(at + 1, if word.size <= 5 { [".", "§"] } else { ["§"] }),
      word,
      within,
    )
  }

  is_plainly_a_clause = sentence.kind_at(at) == :item or word.has('.') or word.has('(')
  if allows_bare and is_plainly_a_clause and not is_amount(sentence, at) {
    return read_clauses(here, sentence, at, "clause", within)
  }

  none
}

// Returns where the words end, if they name the whole contract.
fn after_contract(sentence: Sentence, at: Int) -> Int? {
  match sentence.at(at) {
    "herein" | "hereof" => at + 1
    "agreement" | "contract" if sentence.at(at - 1) == "the" and sentence.is_capitalized(at) =>
      at + 1
    "this" | "these" if contract_words.has(sentence.at(at + 1)) => at + 2
    else => none
  }
}

// `at` is the word after "this".
fn read_own(here: Here, sentence: Sentence, at: Int) -> Citation? {
  word = sentence.at(at)
  is_schedule = numbers.schedule_word(word) is not none
  if not is_schedule and not numbers.is_clause_word(word) and word != "provision" { return none }
  if read_one(here, sentence, at, false, none) is some(numbered) {
    return Citation { ..numbered, is_own: numbered.labels.all(label => here.is_within(label)) }
  }

  label = if is_schedule {
    try here.schedule()
  } else if word == "article" {
    here.outermost()
  } else if word.starts_with("sub") or word is "paragraph" | "provision" {
    "{here.label()}"
  } else {
    here.numbered()
  }

  Citation { end: at + 1, labels: [label], is_own: true }
}

fn read_foregoing(here: Here, sentence: Sentence, at: Int) -> Citation? {
  // After a clause's first sentence, "the foregoing" is that clause's own words.
  is_opening =
    here.outline.paragraphs.any(it => it.is_first and it.extent.from == sentence.whole().from)
  names_clause = numbers.is_clause_word(sentence.at(at))
  if sentence.at(at) is "sentence" | "sentences" or not (is_opening or names_clause) { return none }

  Citation {
    end: if names_clause { at + 1 } else { at },
    labels: [try here.previous()],
    is_vague: true,
  }
}

fn read_schedules(here: Here, sentence: Sentence, at: Int, name: Str) -> Citation? {
  is_plural = sentence.at(at - 1).ends_with("s")
  var labels = List<Text>(), end = at, next = at
  while sentence.tokens.get(next) is some(token) and numbers.is_schedule_number(token.written) {
    label = "{name} {token.written}"
    labels.append(extension(here, labels, label, sentence.at(next - 1)))
    end = after_caption(sentence, next + 1)
    if not is_plural { break }
    next = after_joint(sentence, end) else break
  }

  if labels.is_empty() { return none }
  if is_in_another_document(sentence, end) {
    return Citation { end, is_numbered: true, is_outside: true }
  }

  Citation { end, labels, is_numbered: true }
}

// Reads the numbers that follow `word`, which is "clause" or the like.
fn read_clauses(here: Here, sentence: Sentence, at: Int, word: Str, within: Str?) -> Citation? {
  (written, after) = try read_numbers(sentence, at, word.ends_with("s"))
  if is_in_another_document(sentence, after) {
    return Citation { end: after, is_numbered: true, is_outside: true }
  }

  // This is the "Schedule 1" of "paragraph 2 of Schedule 1", or the "9.1" of "(a) of clause 9.1".
  owner = if sentence.at(after) is "of" | "in" {
    read_owner(here, sentence, after + 1, written[0])
  } else {
    none
  }

  owner_label = owner?.labels.first()

  var labels = List<Text>()
  for each in written {
    label = if each.number.starts_with("(") {
      here.label_of_item(each.number, labels.last() else owner_label else within)
    } else if owner_label is some(schedule) and not schedule[0].is_digit() {
      numbers.paragraph_label(schedule, each.number)
    } else {
      here.label_of_number(each.number, is_paragraph: owner is none and word.contains("para"))
    }

    labels.append(extension(here, labels, label, each.joint))
  }

  end = sentence.skip(owner?.end else after, ["above", "below", "hereof", "herein"])
  Citation { end, labels, is_numbered: true }
}

fn read_owner(here: Here, sentence: Sentence, at: Int, part: Written) -> Citation? {
  if sentence.at(at - 1) == "in" and numbers.schedule_word(sentence.at(at)) is none { return none }
  is_item = part.number.starts_with("(")
  if numbers.is_clause_word(sentence.at(at)) {
    (written, end) = try read_numbers(sentence, at + 1, false)
    if not is_item { return none }
    return Citation { end, labels: [here.label_of_number(written[0].number, is_paragraph: false)] }
  }

  if numbers.is_clause_word(sentence.at(at + 1)) and sentence.kind_at(at + 2) == :item {
    return none
  }

  read_one(here, sentence, at, false, none)
}

// What one more label adds to a list: itself, or a whole range if it follows "to".
fn extension(here: Here, so_far: [Text], label: Str, joint: Str) -> List<Text> {
  added: List<Text> = match (so_far.last(), joint) {
    (some(first), "to" | "through" | "-" | "–") => labels.through(here.outline, first, label)
    else => [label]
  }

  added.filter(other => not so_far.has(other))
}

fn is_in_another_document(sentence: Sentence, at: Int) -> Bool {
  if sentence.at(at) is "gdpr" | "thereof" { return true }
  if sentence.at(at) != "of" { return false }

  name = sentence.skip(at + 1, ["the", "that", "any", "each", "an", "a"])
  word = sentence.at(name)
  sentence.is_capitalized(name)
    and word is not "this" | "these"
    and not contract_words.has(word)
    and not numbers.is_clause_word(word)
    and numbers.schedule_word(word) is none
}
