// Ways for a test to ask what's read in a contract, and what that ranks.
import ../rules/fallback
import ./contract { Contract, summary }
import ./corrections { Draft }
import ./fixtures { ending_in, licence, plain_licence, reworded_in }
import ./precedence
import ./review { Review }

pub fn contract_of(pasted: Str) -> Contract { Contract(Draft { text: pasted }) }

pub fn links_in(text: Str) -> List<Text> { contract_of(text).links.map(it => summary(it.reading)) }

// Each link's reading and then each order's, with a question mark if it's one to check.
pub fn readings_of(read: Contract) -> Text {
  links =
    read.links.map(it => summary(it.reading) + if it.reference.doubt is none { "" } else { "?" })
  orders = read.orders.map(it => {
    precedence.summary(it.reading) + if it.passage.doubt is none { "" } else { "?" }
  })

  (links + orders).join("; ")
}

// The same for the contract that has these words as its 3.1.
pub fn said(words: Str) -> Text { readings_of(contract_of(licence(["3.1 {words}"]))) }

// The words' priorities, without what they only mention.
pub fn priorities(words: Str) -> Text {
  said(words).split_text("; ").filter(it => not it.contains("mentions")).join("; ")
}

// All that's read in a text: its clauses, their headings, its links and its orders.
pub fn all_read(text: Str) -> Text {
  read = contract_of(text)
  clauses = read.outline.clauses.map(it => "{it.label} {it.heading.words().list().join(" ")}")
  "{clauses.join(", ")}: {readings_of(read)}"
}

// The sentences that Review quotes as each claiming to override everything.
pub fn rival_words(reworded: [Text]) -> List<Text> {
  read = contract_of(licence(reworded))
  Review(read).rivals.map(it => "{read.outline.quote(read.links[it.link].reference.sentence)}")
}

// Says which clauses prevail over 3.1, and which it prevails over.
pub fn ranked(words: Str) -> Text {
  read = contract_of(ending_in(words))
  own = read.outline.find("3.1") else panic("no such clause")
  var above = List<Text>(), below = List<Text>()
  for other, clause in read.outline.clauses {
    if other == own { continue }
    if read.ranking.chain(other, own) is not none { above.push(clause.label) }
    if read.ranking.chain(own, other) is not none { below.push(clause.label) }
  }

  var parts = List<Text>()
  if not above.is_empty() { parts.push("under {above.join(" ")}") }
  if not below.is_empty() { parts.push("over {below.join(" ")}") }
  parts.join(", ")
}

pub const over_all = "over 1 1.1 2 2.1 2.2 2.3 3"

// Whether one link says that the first clause prevails over the second.
pub fn is_over(read: Contract, upper: Str, lower: Str) -> Bool {
  (some(a), some(b)) =
    (read.outline.find(upper), read.outline.find(lower)) else panic("no such clause")
  read.ranking.wordings.any(wording => wording.ranks(a, b))
}

// In a label, "S2.1" is short for "Schedule 2 para 1", and "A1" for "Attachment 1".
pub fn find(contract: Contract, short: Str) -> Int {
  label: Text = if short.starts_with("S") {
    "Schedule {short[1..].replace(".", " para ")}"
  } else if short.starts_with("A") {
    "Attachment {short[1..]}"
  } else {
    short
  }

  contract.outline.find(label) else panic("no such clause")
}

// Checks verdicts such as "S2.1 > 2.1". That's by an order, and ">>" is by a chain. Likewise "x" is
// a conflict of orders, and "xx" one of chains. With "?", nothing ranks the two.
pub fn check_verdicts(contract: Contract, verdicts: [Text]) {
  for verdict in verdicts {
    [one, _, other] = verdict.words().list() else panic("a verdict has three words")
    first = find(contract, one)
    sign = match fallback.rule(contract.ranking, contract.tierings, first, find(contract, other)) {
      :unranked => "?"
      :by_orders(upper, _, _) => if upper == first { ">" } else { "<" }
      :by_chain(upper, _, _, _) => if upper == first { ">>" } else { "<<" }
      :orders_conflict(_, _) => "x"
      :chains_conflict(_, _) => "xx"
    }

    expect "{one} {sign} {other}" == verdict
  }
}

// Checks verdicts, which are written as for `check_verdicts`, and how much Review lists.
pub fn check(
  reworded: [Text],
  verdicts: [Text],
  to_settle: Int = 0,
  to_check: Int = 0,
  text: Str = plain_licence,
) {
  read = contract_of(reworded_in(text, reworded))
  check_verdicts(read, verdicts)
  review = Review(read)
  expect (reworded, review.problem_count(), review.doubt_count()) == (reworded, to_settle, to_check)
}

pub fn is_all_unranked(contract: Contract) -> Bool {
  contract.spans.all(span => {
    fallback.ranks_against(contract.ranking, contract.tierings, span.clause)
      .all(rank => rank.standing == :unranked)
  })
}

pub fn wrapped(paragraph: Str, width: Int) -> Text {
  var lines = List<Text>()
  for word in paragraph.words() {
    if lines.last() is some(line) and line.size + word.size < width {
      lines[lines.size - 1] += " {word}"
    } else {
      lines.push(word)
    }
  }

  lines.join("\n")
}

pub type Pick = Int where 0 <= it < 1000

pub fn picked(choices: [Text], pick: Pick) -> Text { choices[pick % choices.size] }
