// Finds whether the verb of "nothing in this Agreement…" is one such as "limit". Any number of
// words may lead up to it, as "shall operate or be construed so as to" does. But in "obliges it to
// limit" and "transfers any rights, excluding", another verb has taken an object first.
import ./cues
import ./exceptions
import ./labels { Here }
import ./predicates
import ./sentences { Sentence }

const modals: List<Text> = [
  "shall", "will", "may", "must", "can", "should", "would", "could", "does", "do", "is", "are",
  "be",
]

pub const determiners: List<Text> = [
  "a", "an", "the", "any", "each", "either", "every", "all", "both", "no", "such", "this", "these",
  "it", "its", "their", "you", "your", "our",
]

const prepositions: List<Text> = [
  "to", "as", "in", "of", "by", "on", "at", "for", "from", "with", "within", "without", "under",
  "upon", "between", "against", "through", "out", "so",
]

const conditions: List<Text> = [
  "if", "unless", "until", "where", "when", "whether", "because", "although", "while", "except",
  "save", "but", "who", "whose",
]

// What comes before a further verb, which may be that of a "that" or a "which".
const verb_joints: List<Text> = ["or", "nor", "and", "and/or", ",", "that", "which"]

// These objects lead on to a further verb, as in "have the effect of".
const leading_nouns: List<Text> = ["effect", "extent", "attempt"]

// Returns the verb's position, given where its subject ends.
pub fn verb_after(sentence: Sentence, subject_end: Int) -> Int? {
  positions = without_fillers(sentence, after_relative(sentence, subject_end))
  bare = Sentence { tokens: positions.map(at => sentence.tokens[at]) }
  var walk = Walk { has_verb: false }
  for at, position in positions {
    if walk.is_limiting(bare, at) { return position }
    if walk.is_over(bare, at) { return none }
    walk.step(bare, at)
  }

  none
}

// If the sentence breaks off, as at "shall:", this returns how each of its clause's items goes on.
pub fn items_after(here: Here, sentence: Sentence) -> List<Sentence> {
  if sentence.at(sentence.tokens.size - 1) is not ":" | "–" | "-" { return [] }

  outline = here.outline
  outline.paragraphs
    .filter(it => it.is_first and outline.clauses[it.clause].parent == here.clause)
    .filter_map(it => sentences.split(outline.text, it.extent).first()?.plain())
}

pub fn has_verb_in_item(here: Here, sentence: Sentence, subject_end: Int) -> Bool {
  var whole = copy sentence
  for item in items_after(here, sentence) {
    whole.tokens.truncate(sentence.tokens.size)
    whole.tokens.extend(item.tokens)
    if verb_after(whole, subject_end) is not none { return true }
  }

  false
}

// What the words so far have been.
type Walk {
  has_verb: Bool,
  // An "as" or an "effect of" has come, which "limiting" could follow.
  takes_gerund: Bool = false,
  // Another verb has taken an object, and then perhaps a verb of its own, as in "oblige it to pay".
  has_object: Bool = false,
  has_infinitive: Bool = false,
}

fn Walk.is_limiting(self, bare: Sentence, at: Int) -> Bool {
  (before, word) = (bare.at(at - 1), bare.at(at))
  if not cues.limiting.has(word) { return false }
  if before is "a" | "any" and bare.at(at + 1) == "on" { return not @has_infinitive }
  if follows_determiner(bare, at) or before == "without" { return false }

  if word.ends_with("ing") {
    if before == "," { return @takes_gerund and bare.at(at - 2).ends_with("ing") }
    return @takes_gerund and (not @has_object or before is "or" | "nor")
  }

  if word.ends_with("s") { return not @has_verb or verb_joints.has(before) }
  not @has_object or (verb_joints.has(before) and not @has_infinitive)
}

// Whether the sentence has gone on to say something of another subject.
fn Walk.is_over(self, bare: Sentence, at: Int) -> Bool {
  (before, word, next) = (bare.at(at - 1), bare.at(at), bare.at(at + 1))
  if word == ";" { return next is not "or" | "nor" }
  if not @has_verb { return false }
  if conditions.has(word) { return not modals.has(before) }
  if word is "that" | "which" {
    return @has_object or before is not "way" | "manner" | "extent"
  }

  if word == "and" and not modals.has(next) {
    return before == ","
      or (@has_object and determiners.has(next) and not follows(bare, at, "between"))
  }

  is_verb = modals.has(word) and word != "be" and not verb_joints.has(before)
  is_verb and (@has_object or follows(bare, at, "and"))
}

const nearby_words = 5

fn follows(bare: Sentence, at: Int, word: Str) -> Bool {
  bare.tokens[max(at - nearby_words, 0)..at].any(token => token.text == word)
}

fn Walk.step(edit self, bare: Sentence, at: Int) {
  (word, next) = (bare.at(at), bare.at(at + 1))
  if word is "as" | "effect" { @takes_gerund = true }
  if modals.has(word) or (at == 0 and is_plain(bare, at) and word.ends_with("s")) {
    @has_verb = true
  }

  if resumes(bare, at) {
    (@has_object, @has_infinitive) = (false, false)
  } else if @has_object {
    is_name = bare.is_capitalized(at + 1) and not bare.is_shouted(at + 1)
    if word == "to" and not determiners.has(next) and not is_name { @has_infinitive = true }
  } else if takes_object(bare, at) {
    (@has_verb, @has_object) = (true, true)
  }
}

// Whether a further verb of the subject's begins here, as at "or shall", "or as" and "so as to".
fn resumes(bare: Sentence, at: Int) -> Bool {
  next = bare.at(at + 1)
  bare.after(at - 1, "so as to") is not none
    or (bare.at(at) is "or" | "nor"
      and (modals.has(next) or next is "as" | "to" | "operate" | "operates" | "have" | "has"))
}

fn takes_object(bare: Sentence, at: Int) -> Bool {
  (before, word, next) = (bare.at(at - 1), bare.at(at), bare.at(at + 1))
  if bare.find_any(at + 1, at + nearby_words, leading_nouns) is not none { return false }
  if determiners.has(next) {
    return is_plain(bare, if word is "to" | "as" { at - 1 } else { at })
      or (word is "is" | "be" and next != "it")
  }

  if not is_plain(bare, at) or is_participle(word) { return false }
  if before is "is" | "be" { return true }
  if before == "as" and is_participle(bare.at(at - 2)) and not word.ends_with("ing") { return true }
  (modals.has(before) or before is "" | "to" | "as")
    and is_plain(bare, at + 1)
    and not cues.limiting.has(next)
}

// Whether the word could lead from "be" to a further verb.
fn is_participle(word: Str) -> Bool {
  word.ends_with("ed")
    or word.ends_with("en")
    or word is "read" | "meant" | "held" | "understood" | "capable" | "effective"
}

fn follows_determiner(sentence: Sentence, at: Int) -> Bool {
  determiners.has(sentence.at(at - 1)) and sentence.at(at - 1) is not "it" | "you"
}

// Whether the word could be a verb or a noun.
fn is_plain(bare: Sentence, at: Int) -> Bool {
  bare.kind_at(at) == :word and not is_small_word(bare.at(at))
}

pub fn is_small_word(word: Str) -> Bool {
  [modals, determiners, prepositions, conditions, verb_joints].any(it => it.has(word))
}

// In "or in any document that is attached to it shall", the subject goes on as far as "shall".
fn after_relative(sentence: Sentence, at: Int) -> Int {
  if not verb_joints.has(sentence.at(at)) or sentence.at(at) == "," { return at }
  relative = sentence.find_any(at, sentence.tokens.size, ["that", "which"]) else return at
  if sentence.find_any(at, relative, modals + cues.limiting) is not none { return at }
  for verb in relative + 2..sentence.tokens.size {
    word = sentence.at(verb)
    is_noun = follows_determiner(sentence, verb)
    is_singular = is_plain(sentence, verb) and word.ends_with("s") and word != "has" and not is_noun
    if modals.has(word) or is_singular { return verb }
  }

  at
}

// The positions of the tokens from `from` on, other than adverbs, asides and a list's letters.
fn without_fillers(sentence: Sentence, from: Int) -> List<Int> {
  var positions = List<Int>(), at = from
  while at < sentence.tokens.size {
    if after_filler(sentence, at) is some(end) {
      at = end
    } else {
      positions.push(at)
      at += 1
    }
  }

  positions
}

// This skips more than `predicates.after_aside` does, such as any word in "-ly", and brackets or
// commas around words that cite a clause.
fn after_filler(sentence: Sentence, at: Int) -> Int? {
  (word, next) = (sentence.at(at), sentence.at(at + 1))
  is_adverb = (word.ends_with("ly") and word is not "apply" | "imply" | "supply")
    or word.ends_with("ever")
    or word is "otherwise" | "not" | "itself"
  if is_adverb or word is ":" | "–" | "-" or sentence.kind_at(at) == :item { return at + 1 }
  if word == "(" { return (try exceptions.closing(sentence, at + 1)) + 1 }
  if word != "," { return sentence.after_any(at, predicates.adverbs) }

  is_aside = prepositions.has(next)
    or conditions.has(next)
    or next is "express" | "however" | "including" | "excluding" | "other"
    or cues.read(sentence, at + 1) is not none
  if not is_aside { return none }
  (try sentence.find_any(at + 1, sentence.tokens.size, [","])) + 1
}
