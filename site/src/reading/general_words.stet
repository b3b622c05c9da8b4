// Reads general words, such as "anything to the contrary in". They lead up to a citation, or else
// are general wording, which refers to every other clause.
import ./citations { Citation, starts_at }
import ./contexts { Context }
import ./exceptions { excepting }
import ./list_ends { verbs }
import ./names { after_contract }
import ./numbers
import ./sentences { Sentence }

// Words that lead up to a clause's number without changing what's meant, as in "subject to the
// limits set out in clause 9".
const lead_ins: List<Text> = [
  "the", "any", "all", "every", "each", "both", "either", "other", "anything", "everything", "else",
  "elsewhere", "rest", "remainder", "remaining", "provision", "provisions", "term", "terms",
  "condition", "conditions", "part", "parts", "requirements", "operation", "generality", "limit",
  "limits", "limitation", "limitations", "cap", "caps", "exclusion", "exclusions", "exception",
  "exceptions", "restriction", "restrictions", "indemnity", "indemnities", "liability", "contrary",
  "conflicting", "inconsistent", "express", "expressly", "specifically", "otherwise", "always",
  "only", "contained", "provided", "stated", "specified", "described", "permitted", "required",
  "set", "out", "forth", "and", "to", "of", "in", "on", "by", "for", "under",
]

// These lead in only if more of a lead-in follows, as in "anything appearing in clause 9".
const linking_lead_ins: List<Text> = [
  "appearing", "found", "included", "expressed", "implied", "whatsoever", "language", "wording",
  "that may be", "which may be", "express or implied", ", express or implied ,",
  "( express or implied )", ", whether express or implied ,", "( whether express or implied )",
]

pub fn after_lead_in(context: Context, sentence: Sentence, at: Int) -> Int {
  var end = at
  while sentence.after(end, "other than") is none {
    if sentence.at(end) is "part" | "parts" and starts_at(context, sentence, end) { break }

    is_any_clause = is_bare_clause_word(sentence, end) and sentence.at(end - 1) is "other" | "any"
    if end > at and after_linking(sentence, end) is some(after) {
      end = after
    } else if lead_ins.has(sentence.at(end)) or is_any_clause {
      end += 1
    } else {
      end = after_alternative(context, sentence, at, end) else break
    }
  }

  end
}

fn after_linking(sentence: Sentence, at: Int) -> Int? {
  if sentence.at(at) == "within" and names_place(sentence, at + 1) { return at + 1 }

  end = try sentence.after_any(at, linking_lead_ins)
  is_placed = sentence.at(end) is "in" | "within" | "of" and names_place(sentence, end + 1)
  more = linking_lead_ins + ["contained", "set", "to the contrary", "herein"]
  if is_placed or sentence.after_any(end, more) is not none { end } else { none }
}

// Whether a document or a part of one is named here, and not "the event of…" or "thirty days".
fn names_place(sentence: Sentence, at: Int) -> Bool {
  name = sentence.skip(at, ["the", "any", "other"])
  sentence.at(name) is "this" | "these" | "provision"
    or numbers.takes_number(sentence.at(name))
    or sentence.is_capitalized(name)
}

// Reads the "Order Form or this Agreement" of "anything in any Order Form or this Agreement".
pub fn read_after_document(context: Context, sentence: Sentence, at: Int) -> Citation? {
  if sentence.find_any(at - 2, at, ["in", "within", "of"]) is none { return none }

  var joint = sentence.skip(at, ["a", "an"])
  while sentence.is_capitalized(joint) and sentence.at(joint) != "or" { joint += 1 }
  start = after_lead_in(context, sentence, try sentence.after(joint, "or"))
  Citation { end: try after_contract(sentence, start), is_general: true }
}

fn is_bare_clause_word(sentence: Sentence, at: Int) -> Bool {
  numbers.is_clause_word(sentence.at(at)) and sentence.kind_at(at + 1) is not some(:number | :item)
}

// Skips the "or condition" of "any term or condition of…". In "any other provision or any cap in
// clause 4", the lead-in that began at `from` is complete, and the "or" starts something new.
fn after_alternative(context: Context, sentence: Sentence, from: Int, at: Int) -> Int? {
  if at == from or sentence.at(at) is not "or" | "and/or" { return none }

  word = sentence.at(at + 1)
  if word.trim_suffix("s") is "term" | "condition" | "provision" { return at + 2 }
  if is_bare_clause_word(sentence, at + 1) and not starts_at(context, sentence, at + 1) {
    return at + 2
  }

  if word == "the" or not lead_ins.has(word) or read_general(sentence, from, at) is not none {
    return none
  }

  at + 1
}

const others: List<Text> = [
  "other", "otherwise", "else", "elsewhere", "rest", "remainder", "remaining", "contrary",
]

const provisions: List<Text> = [
  "provision", "provisions", "term", "terms", "condition", "conditions", "part", "parts",
  "provided", "stated", "specified", "permitted", "required", "contained", "expressly",
  "specifically", "set", "out", "forth", "for", "of", "in", "within", "by",
]

// Whether the words before `at` mean the rest of what's cited, as "the other provisions of" do.
pub fn leads_to_rest(sentence: Sentence, at: Int) -> Bool {
  var start = at
  while provisions.has(sentence.at(start - 1)) or numbers.is_clause_word(sentence.at(start - 1)) {
    start -= 1
  }

  start < at and others.has(sentence.at(start - 1))
}

// Whether the word here leads up to a citation, or ends one.
pub fn is_set_word(sentence: Sentence, at: Int) -> Bool {
  word = sentence.at(at)
  word == "or"
    or lead_ins.has(word)
    or verbs.has(word)
    or sentence.after_any(at, excepting) is not none
}

// Reads "any other provision" or "anything to the contrary", unless that goes on to say where, as
// with "in the Order Form".
pub fn read_general(sentence: Sentence, from: Int, to: Int) -> Citation? {
  var end = to
  while end > from
      and sentence.at(end - 1) is "the" | "any" | "all" | "each" | "either" | "and" | "liability" {
    end -= 1
  }

  if sentence.at(end - 1) is "in" | "within" | "of" | "under" | "by" | "on" { return none }
  if says_where(sentence, end) { return none }
  words = sentence.tokens[from..end].map(token => token.text)
  says_any = words.any(word => word is "any" | "all" | "every" | "other")
  names_provisions =
    words.any(word => word is "provision" | "provisions" or numbers.is_clause_word(word))
  names_terms = words.any(word => word is "term" | "terms" | "language" | "wording")
  is_complete = sentence.kind_at(end) != :word or words.has("contrary") or words.has("else")
  is_anything = words.has("anything") or words.has("everything")
  if (says_any and names_provisions)
      or (is_complete and (is_anything or (says_any and names_terms))) {
    return Citation { end, is_general: true }
  }

  none
}

// Whether these are words such as "therein" or "agreed in writing".
fn says_where(sentence: Sentence, at: Int) -> Bool {
  sentence.at(at) is "therein" | "thereof" | "thereunder"
    or (sentence.at(at) is "agreed" | "imposed"
      and sentence.at(at + 1) is "in" | "by" | "under" | "between")
}

// Reads the "any other provision" that ends a list, unless the sentence goes on to say which.
pub fn read_last_general(sentence: Sentence, from: Int, to: Int) -> Citation? {
  general = try read_general(sentence, from, to)
  if sentence.kind_at(general.end) == :word and sentence.at(general.end - 1) != "contrary" {
    return none
  }

  general
}

const example_words: List<Text> = [
  "(", ",", "including", "particular", "without", "but", "not", "limited", "avoidance", "doubt",
]

// Whether these words only lead up to an example, as ", including the cap in" does.
pub fn lead_to_example(words: [Text]) -> Bool {
  (words.has("including") or words.has("particular"))
    and words.all(word => example_words.has(word) or lead_ins.has(word))
}
