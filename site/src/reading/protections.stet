// Reads what "nothing in this clause limits…" protects. That may be just what someone has under a
// clause, as "the Customer's rights under clause 4" is, or may be other things too.
import ./citations { Citation }
import ./contexts { Context }
import ./cues
import ./exceptions { excepting }
import ./item_lists
import ./labels { Here }
import ./limiting
import ./names
import ./predicates
import ./references { Doubt }
import ./sentences { Sentence, Token }

const holdings: List<Text> = [
  "right", "rights", "obligation", "obligations", "liability", "liabilities", "duty", "duties",
  "remedy", "remedies",
]

const holding_under: List<Text> = ["under", "pursuant to"]

// After "liability for", these say only where that thing is described.
const holding_in: List<Text> = ["in", "granted by", "conferred by", "imposed by"]

// What follows these is only an example, or isn't protected.
const partings: List<Text> = excepting + ["including", "such as", "as well as", "together with"]

const other_words: List<Text> = ["other", "else", "rest", "remainder", "remaining"]

// What joins two things that are protected, or two verbs that protect them.
const holding_joints: List<Text> = ["or", "nor", "and", "and/or", ","]

// Returns the clauses that are protected from `limited` by the words at `start`, if it's clauses
// that are, and why that's a guess. If they're cited in a later item, their words end at `start`.
pub fn read(
  context: Context,
  sentence: Sentence,
  start: Int,
  limited: Citation,
) -> (Citation?, Doubt?) {
  words = protected(context.here, sentence, start)
  holding = held_under(context, words)
  if holding is some(held)
      and (not held.labels.is_empty() or held.is_general)
      and not (held.is_general and limited.is_general) {
    last = sentence.tokens.find_where(it => it.extent == words.tokens[held.end - 1].extent)
    end = last.map(it => it + 1) else start
    return (Citation { ..held, end, handover: :held_under }, :held_under)
  }

  doubt = if cites_clause(context, words) {
    some(Doubt.also_protected)
  } else if holding is not none and not limited.is_general {
    some(Doubt.under_contract)
  } else {
    none
  }

  if citations.read_object(context, sentence, start) is some(it) and (it.is_numbered or it.is_own) {
    if not has_holding(sentence, start, it.end) { return (it, none) }
    return (without_contract(sentence, start, it), doubt)
  }

  others = if limited.is_general { none } else { other_provisions(context, sentence, start) }
  (others, if others is none { doubt } else { none })
}

// Steps over the verbs that begin at `verb`, such as "limit, waive or otherwise affect".
pub fn after_verbs(sentence: Sentence, verb: Int) -> Int {
  var end = verb + 1
  while holding_joints.has(sentence.at(end)) {
    next = sentence.skip(sentence.skip(end, holding_joints), ["otherwise"])
    if limiting.is_small_word(sentence.at(next)) { break }
    end = (sentence.after_any(next, predicates.adverbs) else next) + 1
  }

  min(sentence.skip(end, ["from"]), sentence.tokens.size)
}

// Returns the rest of the statement from `start` on, in running words. A list's items are part of
// it, even those that are subclauses.
pub fn protected(here: Here, sentence: Sentence, start: Int) -> Sentence {
  all = Sentence {
    tokens: sentence.tokens[start..]
      + limiting.items_after(here, sentence).flat_map(it => it.tokens),
  }

  var tokens = List<Token>(), is_listed = false
  for at, token in all.tokens {
    is_letter = not item_lists.letter_at(all, at).is_empty() and all.kind_at(at) == :item
    is_listed = is_listed or is_letter or token.text == ":"
    if (token.text == ";" and not is_listed) or joins_new_statement(all, at) { break }
    if is_letter or token.text == ":" { continue }
    tokens.push(if token.text == ";" { Token { ..token, text: "," } } else { token })
  }

  Sentence { tokens }
}

// Whether this is the "and" of "…for fraud, and the Customer shall pay". It looks ahead for a verb,
// where `predicates.begins_statement` only says that one could begin.
fn joins_new_statement(sentence: Sentence, at: Int) -> Bool {
  if sentence.after(at, "provided that") is not none { return true }
  if sentence.at(at) is not "and" | "but" { return false }

  for next in at + 1..sentence.tokens.size {
    if holding_joints.has(sentence.at(next)) or sentence.at(next) is "that" | "which" | "(" {
      break
    }

    if predicates.begins_verb(sentence, next) { return true }
  }

  false
}

// Reads the clauses, if the protected words are just what someone has under those. It names none if
// some of that is only "under this Agreement", and so isn't under any clause in particular.
fn held_under(context: Context, words: Sentence) -> Citation? {
  var held = try cited_after_holding(context, words, 0)
  var is_each_named = not held.labels.is_empty()
  while not is_last(words, held.end) {
    if not holding_joints.has(words.at(held.end)) { return none }
    next = try cited_after_holding(context, words, words.skip(held.end, holding_joints))
    is_each_named = is_each_named and not next.labels.is_empty()
    held = citations.joined(held, next)
  }

  if is_each_named and not held.is_general { return held }

  // "Its liability under this Agreement for fraud" is about fraud, and about no clause.
  if words.kind_at(held.end) == :word { return none }
  if held.is_general { held } else { Citation { end: held.end } }
}

fn cited_after_holding(context: Context, words: Sentence, from: Int) -> Citation? {
  for at in from..words.tokens.size {
    if citations.starts_at(context, words, at) { break }
    start = after_holding(words, from, at) else continue
    cited = citations.read_object(context, words, start) else continue
    if cited.is_outside or cited.is_vague { return none }
    return without_contract(words, from, cited)
  }

  none
}

// What's had under the contract isn't every other clause, unless the words from `from` on say so.
fn without_contract(words: Sentence, from: Int, cited: Citation) -> Citation {
  Citation { ..cited, is_general: cited.is_general and says_other(words, from, cited.end) }
}

// Whether "other" is said of the rights, or of the provisions that they're under. In "the other
// party's rights" and "its duty to pay other sums", it's said of something else.
fn says_other(words: Sentence, from: Int, to: Int) -> Bool {
  under = words.find_any(from, to, holding_under + holding_in) else from
  for at in from..to {
    if words.at(at) is "otherwise" | "elsewhere" { return true }
    if not other_words.has(words.at(at)) or words.at(at + 1) == "than" { continue }
    if at > under { return true }

    noun = words.find_any(at, under, holdings) else continue
    if words.find_any(at, noun, ["'", "’"]) is none { return true }
  }

  false
}

// Returns where a clause would be named, if the words from `from` to `at` are such as "its rights
// or remedies", and have an "under" next.
pub fn after_holding(words: Sentence, from: Int, at: Int) -> Int? {
  end = try words.after_any(at, holding_under + holding_in)
  noun = try words.find_any(from, at, holdings)
  is_described =
    words.after_any(at, holding_in) is not none and words.find_any(noun, at, ["for"]) is not none
  if is_described or words.find_any(from, at, partings) is not none { return none }

  for joint in from..at {
    if holding_joints.has(words.at(joint)) and not joins_within(words, noun, joint, at) {
      return none
    }
  }

  end
}

// Whether a joint keeps to one thing that's protected, whose first noun is at `noun`.
fn joins_within(words: Sentence, noun: Int, joint: Int, end: Int) -> Bool {
  next = words.skip(joint, holding_joints)
  if joint < noun {
    return [1, 2].any(back => words.at(joint - back) is "'" | "’")
  }

  if holdings.has(words.at(next)) {
    return holdings.has(words.at(joint - 1)) or holding_joints.has(words.at(joint - 1))
  }

  // It may join two owners, or two verbs, as in "its right to suspend or terminate".
  lead = words.tokens[noun..joint].last_where(it => it.text is "of" | "to" | "for")?.text else ""
  is_owner = lead == "of" and words.is_capitalized(words.skip(next, ["the"]))
  is_verb = lead == "to" and not limiting.is_small_word(words.at(next))
  (is_owner or is_verb) and words.find_any(next, end, holdings) is none
}

// Whether nothing else is protected from `at` on. "To pay or refund the Fees" only says more of the
// same, unlike "or at law".
pub fn is_last(words: Sentence, at: Int) -> Bool {
  is_added = words.after_any(words.skip(at, [","]), ["as well as", "together with"]) is not none
  if is_added or names.is_in_another_document(words, at) { return false }

  for joint in at..words.tokens.size {
    next = words.skip(joint, holding_joints)
    if next == joint or next == words.tokens.size { continue }
    if words.at(next - 1) == "," and not is_in_list(words, next) { return true }
    if joint == at or limiting.is_small_word(words.at(next)) { return false }
  }

  true
}

// Whether the words after a comma lead up to an "or", and aren't such as "which survive".
fn is_in_list(words: Sentence, at: Int) -> Bool {
  words.at(at) is not "which" | "whether" | "including"
    and cues.read(words, at) is none
    and words.find_any(at, words.tokens.size, ["or", "and"]) is not none
}

fn has_holding(sentence: Sentence, from: Int, to: Int) -> Bool {
  sentence.find_any(from, to, holdings) is not none
}

// Whether one of this contract's clauses is among what's protected.
fn cites_clause(context: Context, words: Sentence) -> Bool {
  for at in 0..words.tokens.size {
    if cues.read(words, at) is not none { break }
    if citations.read(context, words, at) is some(it) and it.is_numbered and not it.is_outside {
      return true
    }
  }

  false
}

// Reads "any other provision of this Agreement", but not "any other liability under" it.
fn other_provisions(context: Context, sentence: Sentence, at: Int) -> Citation? {
  cited = try citations.read_object(context, sentence, at)
  is_other = sentence.find_any(at, cited.end, ["other", "else", "rest", "remainder"]) is not none
  if cited.is_general and is_other and not has_holding(sentence, at, cited.end) {
    cited
  } else {
    none
  }
}

// Reads the same where it follows a verb, as in "does not limit any…" and "limits no…".
pub fn after_denied_verb(here: Here, sentence: Sentence, at: Int) -> Citation? {
  verb = sentence.after(at, "not") else at
  if not cues.limiting.has(sentence.at(verb)) or cues.is_verb(sentence, verb) { return none }

  end = after_verbs(sentence, verb)
  other_provisions(
    Context(here),
    sentence,
    if verb > at { end } else { try sentence.after(end, "no") },
  )
}
