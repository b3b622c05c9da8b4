// Finds the clause that a sentence says is to prevail, where no "over" says over what.
import ./citations { Citation }
import ./contexts { Context }
import ./cues { Cue }
import ./item_lists
import ./labels { Here }
import ./limiting
import ./predicates
import ./references { Doubt }
import ./sentences { Sentence }
import ./tiebreaks { conflict_words }

// Its tokens run from `from` to `end`, and a word such as "prevail" is at `verb`.
pub data Winner { from: Int, verb: Int, end: Int, cited: Citation }

pub fn read(here: Here, sentence: Sentence) -> Winner? {
  if sentence.find_any(0, sentence.tokens.size, cues.prevailing) is none { return none }

  var at = 0
  while at < sentence.tokens.size {
    // In "despite clause 4, clause 5 prevails", the first clause is no part of the subject.
    lead = cues.read(sentence, at)?.end else sentence.after(at, "including")
    if lead is some(end)
        and citations.read_object(Context.after_cue(here), sentence, end) is some(object) {
      at = object.end
      continue
    }

    cited = predicates.subject_at(here, sentence, at)
      else citations.read(Context.before_cue(here), sentence, at)
      else Citation { end: at + 1 }
    if not cited.labels.is_empty() and prevailing_after(sentence, cited.end) is some((verb, end)) {
      is_stated = not is_supposed(sentence, at) and not has_object(sentence, end)
      if is_stated and not cited.is_general { return Winner { from: at, verb, end, cited } }
    }

    at = cited.end
  }

  none
}

// Returns where words such as "take precedence" begin and end, if they're said of a subject that
// ends at `subject_end`, and aren't denied.
pub fn prevailing_after(sentence: Sentence, subject_end: Int) -> (Int, Int)? {
  verb =
    try sentence.find_any(subject_end, subject_end + predicates.most_verb_tokens, cues.prevailing)
  end = try sentence.after_any(verb, cues.prevailing)
  var start = predicates.verb_start(sentence, verb)
  if sentence.before_any(start, ["apply and", "applies and"]) is not none {
    start = predicates.verb_start(sentence, start - 1)
  }

  if start != subject_end and predicates.after_aside(sentence, subject_end) != start { return none }

  cue = predicates.as_meant(sentence, Cue { from: verb, end, force: :overrides })
  if cue.force == :overrides { (verb, end) } else { none }
}

// "Unless clause 4 prevails" doesn't say that it does, though "if they conflict it prevails" does.
fn is_supposed(sentence: Sentence, at: Int) -> Bool {
  latest = sentence.tokens[..at].last_where(token => {
    token.text is "," | ";" | "if" | "unless" | "where" | "when" | "whether"
      or conflict_words.has(token.text)
  })

  latest?.text is some("if" | "unless" | "where" | "when" | "whether")
}

// Whether the verb that ends at `end` goes on to an "over", or is one such as "governs refunds".
fn has_object(sentence: Sentence, end: Int) -> Bool {
  stop = sentence.find_any(end, sentence.tokens.size, [";"]) else sentence.tokens.size
  over = sentence.find_any(end, stop, ["over"])
  if over is some(at) and (at == end or sentence.kind_at(at + 1) == :word) { return true }

  sentence.at(end - 1).trim_suffix("s") is "govern" | "control"
    and sentence.kind_at(end) == :word
    and cues.read(sentence, end) is none
    and (limiting.determiners.has(sentence.at(end)) or not limiting.is_small_word(sentence.at(end)))
}

// The clause that a "notwithstanding" speaks for, as in "notwithstanding clause 4, clause 5
// prevails". Failing any other, that may be the winner of the sentence's tiebreak.
pub fn withstanding(here: Here, sentence: Sentence, of_tiebreak: Winner?) -> Winner? {
  if sentence.find_any(0, sentence.tokens.size, cues.overriding) is none { return none }
  winner = read(here, sentence) else try without_object(sentence, try of_tiebreak)

  for at in 0..sentence.tokens.size {
    cue = cues.read(sentence, at) else continue
    says_what = item_lists.is_opened_by(here, sentence, cue)
      or sentence.at(cue.end) == ","
      or (predicates.object_of(here, sentence, cue) is some(it) and not it.is_outside)
    if says_what and winner.subject_of(here, sentence, cue) is not none { return winner }
  }

  none
}

// A tiebreak's winner may be the whole contract, or have an "over" of its own.
fn without_object(sentence: Sentence, winner: Winner) -> Winner? {
  has_over = sentence.find_any(winner.verb, sentence.tokens.size, ["over"]) is not none
  if winner.cited.is_general or has_over { none } else { winner }
}

// The winner as the subject of these words of priority, if they're a "notwithstanding" of its own.
pub fn Winner.subject_of(self, here: Here, sentence: Sentence, cue: Cue) -> Citation? {
  if sentence.after_any(cue.from, cues.overriding) is none or not @has(sentence, cue.from) {
    return none
  }

  // "Despite clause 4, this clause prevails" leaves nothing to guess.
  is_plain = @cited.labels == [here.label()]
    and not sentence.tokens.any(token => conflict_words.has(token.text))
  guess = if is_plain { none } else { some(Doubt.said_to_prevail) }
  Citation { ..@cited, guess, handover: :said_to_prevail }
}

// Whether the "notwithstanding" at `cue` is in the winner's statement, and not in another.
fn Winner.has(self, sentence: Sentence, cue: Int) -> Bool {
  if cue >= @end {
    end = sentence.after_any(@end, ["and apply", "and applies", "and control", "and govern"])
      else @end
    return sentence.find_any(end, cue, [";", "and", "but"]) is none
  }

  // In "despite clause 4 it shall pay, and clause 5 prevails", the first statement has its verb.
  var has_verb = false
  for at in cue..@from {
    if sentence.at(at) == ";" and not citations_follow(sentence, at + 1, @from) { return false }
    if has_verb
        and sentence.after_any(at, [", and", "but", "provided that", "save that", "except that"])
          is not none {
      return false
    }

    has_verb = has_verb or sentence.at(at) is "shall" | "will" | "must" | "may"
  }

  sentence.at(@from - 1) is not "and" | "but"
}

// A semicolon may be only a list's, as in "despite clause 4; and clause 5, clause 6 prevails".
fn citations_follow(sentence: Sentence, from: Int, to: Int) -> Bool {
  sentence.tokens[from..to].any(token => token.kind == :number)
}
