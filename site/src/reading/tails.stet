// Decides what the words after a citation do to it. exceptions.stet and examples.stet read them.
//
// Any member of a list may have a tail: an exception in brackets, and then an example. The example
// becomes part of the list only if the list goes on after it.
//
// At the end of a list, three forms of exception are tried, each on the words that the last left:
// 1. An adjoining one, as in "clause 9, other than clause 9.3". It's the plainest, so it's first.
// 2. A roundabout one, which is anything else that's cited in the same brackets. That's only a
//    guess, so it adds no clause that the first has excepted already.
// 3. A later one, as in "clause 9 (including clause 9.1) but not clause 9.3".
// A mention takes just the first, and a link or a tier takes all three.
import ./citations { Citation, merged }
import ./contexts { Context }
import ./examples { Example }
import ./exceptions { Exception, closing, excepting, read_bracket, read_later }
import ./general_words
import ./groups
import ./list_ends { Role, verbs }
import ./number_lists
import ./outline { Outline }
import ./sentences { Sentence }

// `end` is the token after both, where a word such as "and" would be, or a verb.
pub data Tail { exception: Exception?, example: Example?, end: Int }

// Reads the tail of the clauses `within`, whose words end at `at`.
pub fn read(context: Context, sentence: Sentence, at: Int, within: [Text]) -> Tail {
  exception = read_bracket(context, sentence, at, within)
  Tail { ..read_rest(context, sentence, exception?.end else at), exception }
}

// Reads the rest of a tail whose exceptions have been read already.
pub fn read_rest(context: Context, sentence: Sentence, at: Int) -> Tail {
  example = examples.read(context, sentence, at)
  Tail { exception: none, example, end: example?.end else at }
}

pub fn end_mention(context: Context, sentence: Sentence, take list: Citation) -> Citation {
  add_adjoining(context, sentence, edit list, :object)
  list
}

// A link leaves the words of the last two forms to be read as mentions, which list any number
// that's missing, unless they part a subject from its verb.
pub fn end_link(context: Context, sentence: Sentence, take list: Citation, role: Role) -> Citation {
  outline = context.here.outline
  list.is_cut_short = is_cut_short(context, sentence, list)
  add_first_two(context, sentence, edit list, role)

  later = read_later(context, sentence, list.end, list.labels) else return list
  leave_out(outline, edit list, later.labels.filter(label => outline.has(label)), later.is_loose)
  is_subject = role != :object and not list.is_general
  if is_subject and (later.labels + later.examples).all(label => outline.has(label)) {
    list.end = later.end
  }

  list
}

// What follows the name of a tier. Those words are no link, so the tier has to take them all in.
pub data TierTail {
  // What's named, with its exceptions of the first two forms.
  list: Citation,
  // Its brackets except something that's neither a clause nor a group.
  has_unread_exception: Bool,
  // The token after those exceptions, and after any "to this Agreement".
  end: Int,
  later: Exception?,
}

pub fn end_tier(context: Context, sentence: Sentence, take list: Citation, role: Role) -> TierTail {
  open = groups.after_this_contract(sentence, list.end) else list.end
  list.end = open
  add_first_two(context, sentence, edit list, role)

  bracket = read_bracket(context, sentence, open, list.labels)
  list.end = max(list.end, bracket?.end else open)
  has_unread_exception = bracket is some(it)
    and it.labels.is_empty()
    and not groups.is_named_between(sentence, open, list.end)
  end = groups.after_this_contract(sentence, list.end) else list.end
  later = read_later(context, sentence, end, list.labels)
  TierTail { list, has_unread_exception, end, later }
}

// Finds an exception to the clauses `within` that follows their title, which begins at `from`, as
// in "Schedule 2 – Data (other than…)".
pub fn exception_after_title(
  context: Context,
  sentence: Sentence,
  from: Int,
  within: [Text],
) -> Exception? {
  for at in from..sentence.tokens.size {
    if citations.starts_at(context, sentence, at) { break }
    if sentence.at(at) != "(" { continue }
    return read_bracket(context, sentence, at, within)
      else read_later(context, sentence, at, within)
      else continue
  }

  none
}

fn add_first_two(context: Context, sentence: Sentence, edit list: Citation, role: Role) {
  open = copy list.end
  add_adjoining(context, sentence, edit list, role)
  roundabout = exceptions.read_roundabout(context, sentence, open, list.end) else return
  leave_out(context.here.outline, edit list, roundabout.labels, roundabout.is_loose)
}

fn add_adjoining(context: Context, sentence: Sentence, edit list: Citation, role: Role) {
  adjoining = exceptions.read_adjoining(context, sentence, list, role) else return
  list.exceptions = merged(list.exceptions, adjoining.labels)
  list.guess = list.guess else adjoining.guess
  list.end = adjoining.end
}

// Excepts those of the clauses that the list still has.
fn leave_out(outline: Outline, edit list: Citation, labels: [Text], is_loose: Bool) {
  for label in labels {
    is_in_list = list.is_general or list.labels.any(outer => outline.is_in(label, outer))
    if is_in_list and not list.exceptions.has(label) {
      list.exceptions.push(label)
      list.has_loose_exception = list.has_loose_exception or is_loose
    }
  }
}

// Whether more of the list seems to follow words that couldn't be read.
fn is_cut_short(context: Context, sentence: Sentence, list: Citation) -> Bool {
  goes_on(context, sentence, after_unread_exception(context, sentence, list.end))
    or goes_on(context, sentence, after_unread_example(context, sentence, list.end))
    or is_loosely_joined(context, sentence, list)
}

fn goes_on(context: Context, sentence: Sentence, at: Int?) -> Bool {
  next = number_lists.after_joint(sentence, at else return false) else return false
  sentence.kind_at(next) == :number or citations.starts_at(context, sentence, next)
}

// Steps over brackets that open as an exception, but can't be read as one.
fn after_unread_exception(context: Context, sentence: Sentence, at: Int) -> Int? {
  if sentence.at(at) != "(" or read_bracket(context, sentence, at, []) is not none { return none }
  (try closing(sentence, try sentence.after_any(at + 1, excepting))) + 1
}

// Steps over an example whose brackets, or those after them, say more.
fn after_unread_example(context: Context, sentence: Sentence, at: Int) -> Int? {
  if not examples.opens(sentence, at) { return none }

  var end = at
  while sentence.at(end) == "(" { end = (try closing(sentence, end + 1)) + 1 }
  if end > read_rest(context, sentence, at).end { end } else { none }
}

// Whether another clause seems to be joined on, as by "and, for fraud," or "of the Act and".
fn is_loosely_joined(context: Context, sentence: Sentence, list: Citation) -> Bool {
  var at = list.end
  while list.is_outside
      and (sentence.at(at) is "of" | "the"
        or sentence.is_capitalized(at)
        or sentence.kind_at(at) == :number) {
    at += 1
  }

  at = read_rest(context, sentence, at).end
  joint = sentence.after_any(at, ["and", "or", "as well as", "together with"]) else return false
  start = general_words.after_lead_in(context, sentence, sentence.after_commas(joint) else joint)
  citations.read(context, sentence, start) is some(next)
    and next.is_numbered
    and not next.is_outside
    and not verbs.has(sentence.at(read_rest(context, sentence, next.end).end))
}
