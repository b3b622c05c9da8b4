// Reads an example that a list goes on after, as in "clause 9 (including clause 9.1) and clause 4".
// Its words become part of the list's. One at the end of a list is left to be read as a mention.
import ./citations { Citation, merged }
import ./contexts { Context }
import ./cues
import ./exceptions { Exception, closing, read_bracket }
import ./nothing_in
import ./number_lists
import ./sentences { Sentence }

// Its brackets are at `open` and `close`, and it ends after any place or exception that follows
// them.
pub data Example { open: Int, close: Int, end: Int }

const openings: List<Text> = [
  "including", "which includes", "such as", "for example", "for instance", "e . g", "in particular",
  "particularly",
]

// Whether brackets open at `at` with words such as "including".
pub fn opens(sentence: Sentence, at: Int) -> Bool {
  if sentence.at(at) != "(" { return false }

  start = sentence.skip(at + 1, ["and", ","])
  [start, exceptions.after_emphasis(sentence, start)].any(
    it => sentence.after_any(it, openings) is not none
  )
}

// Like words of priority, these may say more of a clause than that it's an example.
const statements: List<Text> = nothing_in.negators + [";", "not apply", "excepted )", "excluded )"]

// Returns where such brackets close, unless they say more, which would be lost inside them.
fn close_of(sentence: Sentence, at: Int) -> Int? {
  if not opens(sentence, at) { return none }

  close = try closing(sentence, at + 1)
  for inner in at + 1..close {
    cue = cues.read(sentence, inner) else cues.read_interrupted(sentence, inner)
    if cue is not none or sentence.after_any(inner, statements) is not none { return none }
  }

  close
}

pub fn read(context: Context, sentence: Sentence, open: Int) -> Example? {
  close = try close_of(sentence, open)
  end = after_place(sentence, close)
  Example { open, close, end: exception_at(context, sentence, end, [])?.end else end }
}

fn after_place(sentence: Sentence, close: Int) -> Int {
  sentence.after_any(close + 1, number_lists.places + ["of this agreement"]) else (close + 1)
}

// "(Except under clause 4)" may have a force of its own, and so isn't stepped over.
fn exception_at(context: Context, sentence: Sentence, at: Int, within: [Text]) -> Exception? {
  if cues.read(sentence, at + 1) is none {
    read_bracket(context, sentence, at, within)
  } else {
    none
  }
}

// Gives the list this example, which follows the clauses `within`, and its exceptions. An example
// ranks nothing, but one that's missing goes among the labels, so that it's still listed.
pub fn Example.add_to(
  self,
  context: Context,
  sentence: Sentence,
  within: [Text],
  edit list: Citation,
) {
  words = sentence.before(@close + 1)
  inner = exceptions.read_later(context, words, @open, within)
    else Exception { from: @open, end: @open }
  outer = exception_at(context, sentence, after_place(sentence, @close), within)?.labels else []
  cited =
    exceptions.cited_between(context, words, @open, @close).filter(it => not inner.labels.has(it))
  list.labels = merged(list.labels, cited.filter(label => not context.here.outline.has(label)))
  list.examples = merged(list.examples, cited)
  list.exceptions = merged(merged(list.exceptions, inner.labels), outer)
  list.has_loose_exception = list.has_loose_exception or inner.is_loose
}
