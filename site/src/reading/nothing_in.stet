// Reads "nothing in this Agreement limits…", as a link or as an order. limiting.stet finds the
// verb, and protections.stet reads what it protects.
import ./citations { Citation }
import ./contexts { Context }
import ./cues { Cue }
import ./labels { Here }
import ./limiting
import ./order_sentences { Pair, side_at }
import ./phrases { Phrase }
import ./protections
import ./sentences { Sentence }

pub const negators: List<Text> = ["nothing", "no provision", "no other provision"]

// The words of priority, such as "limits or excludes", run from `from` to `end`. Other verbs may
// follow, as in "limits, waives or affects", and what's protected begins at `object`, after them.
data Verbs { from: Int, end: Int, object: Int }

fn verbs_after(sentence: Sentence, subject_end: Int) -> Verbs? {
  from = try limiting.verb_after(sentence, subject_end)
  end = sentence.skip(from, cues.limiting + ["or", "from"])
  Verbs { from, end, object: protections.after_verbs(sentence, from) }
}

// Any clauses that are protected override those that are limited. Otherwise this clause does.
pub fn read_link(
  here: Here,
  sentence: Sentence,
  from: Int,
  begins_reference: fn(Int) -> Bool,
) -> Phrase? {
  start = try sentence.after_any(from, negators)
  context = Context.after_cue(here)
  limited = try citations.read_object(context, sentence, start, role: :subject)
  verbs = verbs_after(sentence, limited.end)
  if verbs is none and not limiting.has_verb_in_item(here, sentence, limited.end) { return none }

  (subject, doubt) = protections.read(context, sentence, verbs?.object else limited.end, limited)

  // References can't overlap, so this one stops short of any that's on the way to its verb.
  end = if verbs is some(it) and not any_between(limited.end, it.from, begins_reference) {
    if subject is some(saved) and saved.end > it.object { saved.end } else { it.end }
  } else {
    limited.end
  }

  cue = Cue { from, end: sentence.after(start, "in") else start, force: :overrides, doubt }
  object = if subject is none { widened(here, limited) } else { limited }
  Phrase { from, end, subject, cue, object }
}

fn any_between(from: Int, to: Int, is_found: fn(Int) -> Bool) -> Bool {
  for at in from..to {
    if is_found(at) { return true }
  }

  false
}

// A clause can't override just itself, so its "this clause" means the whole of the one it's in.
fn widened(here: Here, take limited: Citation) -> Citation {
  whole = here.outermost_numbered()
  is_this_clause = limited.is_own
    and not limited.is_numbered
    and limited.labels.all(label => here.outline.is_in(label, whole))
  if is_this_clause { Citation { ..limited, labels: [whole] } } else { limited }
}

// Reads "nothing in the Schedules overrides the clauses", or "…limits its rights under" them.
pub fn read_order(here: Here, sentence: Sentence, at: Int) -> Pair? {
  lower = try side_at(here, sentence, try sentence.after_any(at, negators), :subject)
  verbs = try verbs_after(sentence, lower.named.end)
  cue = Cue { from: verbs.from, end: verbs.end, force: :overrides }
  if side_at(here, sentence, verbs.object, :object) is some(upper) {
    return Pair { upper, lower, cue }
  }

  for under in verbs.object..sentence.tokens.size {
    from = protections.after_holding(sentence, verbs.object, under) else continue
    upper = side_at(here, sentence, from, :object) else continue
    if not protections.is_last(protections.protected(here, sentence, upper.named.end), 0) { break }
    return Pair { upper, lower, cue: Cue { ..cue, doubt: :held_under } }
  }

  none
}
