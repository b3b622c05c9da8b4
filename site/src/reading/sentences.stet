// Divides a paragraph into sentences, and those into words, numbers and marks.
import unicode
import ./numbers
import ./outline { Extent }

// A number is one such as "9.1(a)", and an item is one such as "(a)" or "(a)(ii)" on its own.
pub type Kind = word | number | item | mark

// A word's text is whole and in lower case, so that it's easy to compare. `written` is as it was.
pub data Token { kind: Kind, text: Text, written: Text, extent: Extent }

pub data Sentence { tokens: List<Token> }

// The text of a token, or nothing for a position outside the sentence.
pub fn Sentence.at(self, at: Int) -> Str { @tokens.get(at)?.text else "" }

pub fn Sentence.kind_at(self, at: Int) -> Kind? { @tokens.get(at)?.kind }

pub fn Sentence.is_capitalized(self, at: Int) -> Bool {
  @tokens.get(at) is some(token) and token.written[0] is 'A'..='Z'
}

pub fn Sentence.is_shouted(self, at: Int) -> Bool {
  @is_capitalized(at) and @tokens[at].written == @tokens[at].written.upper_ascii()
}

// Where the tokens from `from` up to `to` are in the contract.
pub fn Sentence.extent(self, from: Int, to: Int) -> Extent {
  Extent { from: @tokens[from].extent.from, to: @tokens[to - 1].extent.to }
}

pub fn Sentence.whole(self) -> Extent { @extent(0, @tokens.size) }

// The sentence as it would be if it stopped at `end`.
pub fn Sentence.before(self, end: Int) -> Sentence { Sentence { tokens: @tokens[..end] } }

pub fn Sentence.between(self, from: Int, to: Int) -> Sentence {
  Sentence { tokens: @tokens[from..to] }
}

// Reads a typesetter's signs as their plain forms. What's written, and so quoted, stays as it is.
pub fn Sentence.plain(self) -> Sentence {
  Sentence { tokens: @tokens.map(token => Token { ..token, text: plain_form(token.text) }) }
}

fn plain_form(text: Str) -> Text {
  match text {
    "&" => "and"
    "—" | "\u{2010}" | "\u{2011}" | "\u{2012}" | "\u{2212}" => "–"
    else => text.replace("\u{fb00}", "ff").replace("\u{fb01}", "fi").replace("\u{fb02}", "fl")
  }
}

// Returns where the phrase ends, if it's at this position.
pub fn Sentence.after(self, at: Int, phrase: Str) -> Int? {
  if not phrase.starts_with(@at(at)) { return none }

  var end = at
  for word in phrase.words() {
    if @at(end) != word { return none }
    end += 1
  }

  end
}

// The same for the longest of several phrases.
pub fn Sentence.after_any(self, at: Int, phrases: [Text]) -> Int? {
  phrases.filter_map(phrase => @after(at, phrase)).max()
}

// Returns where the longest of these phrases begins, if one ends just before `end`.
pub fn Sentence.before_any(self, end: Int, phrases: [Text]) -> Int? {
  phrases
    .filter_map(phrase => {
      from = end - phrase.count(" ") - 1
      if @after(from, phrase) == end { some(from) } else { none }
    })
    .min()
}

// Returns the first position from `from` up to `to` at which one of the phrases begins.
pub fn Sentence.find_any(self, from: Int, to: Int, phrases: [Text]) -> Int? {
  for at in from..to {
    if @after_any(at, phrases) is not none { return at }
  }

  none
}

const most_between_commas = 8

// These two step over a few words between commas, such as ", for the avoidance of doubt,".
pub fn Sentence.after_commas(self, from: Int) -> Int? {
  if @at(from) != "," { return none }
  (try @find_any(from + 1, from + 2 + most_between_commas, [","])) + 1
}

pub fn Sentence.before_commas(self, end: Int) -> Int? {
  if @at(end - 1) != "," { return none }
  for at in reverse end - 2 - most_between_commas..end - 1 {
    if @at(at) == "," { return at }
  }

  none
}

// Returns the first position, from `at` on, that has none of these words.
pub fn Sentence.skip(self, at: Int, words: [Text]) -> Int {
  var end = at
  while words.has(@at(end)) { end += 1 }
  end
}

pub fn split(text: Str, paragraph: Extent) -> List<Sentence> {
  var sentences = List<Sentence>(), tokens = List<Token>()
  for token in take tokenize(text[..paragraph.to], paragraph.from) {
    if ends_sentence(tokens, token) {
      sentences.push(Sentence { tokens: replace(edit tokens, []) })
    }

    tokens.push(token)
  }

  if not tokens.is_empty() { sentences.push(Sentence { tokens }) }
  sentences
}

const abbreviations: List<Text> = ["no", "inc", "ltd", "co", "corp", "mr", "ms", "dr", "st"]

fn ends_sentence(tokens: [Token], next: Token) -> Bool {
  [.., before, stop] = tokens else return false
  is_cited = tokens.get(tokens.size - 3) is some(word)
    and (numbers.takes_number(word.text) or word.text == "part")
  is_initial = before.kind == :word and before.text.size == 1 and not is_cited
  is_stop = if stop.text == "." {
    not is_initial and not abbreviations.has(before.text)
  } else {
    before.text == "." and stop.text is "”" | "\"" | ")"
  }

  is_stop
    and stop.extent.to < next.extent.from
    and (next.written[0] is 'A'..='Z' | '"' or next.text == "“")
}

fn tokenize(text: Str, from: Int) -> List<Token> {
  var tokens = List<Token>(), at = from
  while at < text.size {
    if text[at].is_space() {
      at += 1
      continue
    }

    (kind, end) = token_at(text, at)
    written = text[at..end]
    plain = if kind == :word { written.lower_ascii() } else { written.replace(" ", "") }
    token = Token { kind, text: plain, written, extent: Extent { from: at, to: end } }
    tokens.push(
      if is_hyphenated(text, tokens, token) { rejoined(text, edit tokens, token) } else { token }
    )
    at = end
  }

  tokens
}

pub const hyphens: List<Text> = ["-", "\u{ad}", "\u{2010}"]

// A hyphen before one of these, or before a word such as "clause", is standing in for a dash.
const first_words: List<Text> = [
  "notwithstanding", "despite", "subject", "except", "save", "unless", "nothing", "without",
]

// Whether `rest` is the rest of a word that was broken at the end of the line before.
fn is_hyphenated(text: Str, tokens: [Token], rest: Token) -> Bool {
  [.., start, hyphen] = tokens else return false
  hyphens.has(hyphen.text)
    and start.kind == :word
    and start.text.size > 1
    and rest.kind == :word
    and start.extent.to == hyphen.extent.from
    and text[hyphen.extent.to..rest.extent.from].has('\n')
    and not first_words.has(rest.text)
    and (start.text == "sub" or not numbers.takes_number(rest.text))
}

// Takes the word's start and its hyphen off the tokens, and returns the whole word.
fn rejoined(text: Str, edit tokens: List<Token>, rest: Token) -> Token {
  start = copy tokens[tokens.size - 2]
  tokens.truncate(tokens.size - 2)
  extent = Extent { from: start.extent.from, to: rest.extent.to }
  Token { kind: :word, text: start.text + rest.text, written: text[extent.from..extent.to], extent }
}

fn token_at(text: Str, at: Int) -> (Kind, Int) {
  if text[at].is_digit() { return (:number, items_end(text, number_end(text, at))) }
  if text[at] == '(' and items_end(text, at) > at { return (:item, items_end(text, at)) }
  if word_end(text, at) > at { return (:word, word_end(text, at)) }

  var rest = text[at..]
  _ = rest.next_char()
  (:mark, text.size - rest.size)
}

const number_bytes = ascii_set_where(c => c is '0'..='9' | 'a'..='z' | 'A'..='Z')

// A dot or a comma is part of a number only between digits, as in "9.1" and "1,000".
fn number_end(text: Str, at: Int) -> Int {
  var end = text.bytes.skip(at, number_bytes)
  while text.get(end + 1) is some('0'..='9') and (text[end] == '.' or starts_thousands(text, end)) {
    end = text.bytes.skip(end + 1, number_bytes)
  }

  end
}

fn starts_thousands(text: Str, at: Int) -> Bool {
  text[at] == ',' and text.bytes.skip(at + 1, number_bytes) == at + 4
}

// Skips each "(a)" or " (a)" that comes next.
fn items_end(text: Str, at: Int) -> Int {
  var end = at
  loop {
    open = if text.get(end) == ' ' { end + 1 } else { end }
    if text.get(open) != '(' { return end }
    close = text.bytes.skip(open + 1, number_bytes)
    if text.get(close) != ')' or numbers.places_of(text[open + 1..close]).is_empty() { return end }
    end = close + 1
  }
}

// A word may have a hyphen or a slash inside it, as "sub-clause" and "and/or" do.
fn word_end(text: Str, at: Int) -> Int {
  var rest = text[at..], end = at
  while rest.next_char() is some(char) {
    if unicode.is_letter(char) {
      end = text.size - rest.size
    } else if char is not '-' | '/' or end == at or text.size - rest.size > end + 1 {
      break
    }
  }

  end
}
