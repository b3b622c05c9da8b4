// A small contract with two schedules, whose clauses a test can reword.
import ./contract { Contract, contract_of, summary }
import ./precedence
import ./review { Review }

pub const despite_all = "Notwithstanding any other provision of this Agreement"

const usual = """
  1. Licence
  1.1 The Supplier grants a licence.
  2. Liability
  2.1 Liability is capped.
  2.2 Lost profit is excluded.
  2.3 Fraud is uncapped.
  3. Fees
  3.1 The Customer shall pay.
  3.2 Interest is due.
  Schedule 1 Services
  1. Hosting is daily.
  Schedule 2 Data
  1. Data is kept.
  """

// Another, whose cap shares clause 3 with a carve-out.
pub const capped = """
  1. Charges
  1.1 The Customer shall pay.
  2. Indemnity
  2.1 The Supplier shall indemnify.
  3. Liability
  3.1 Fraud is uncapped.
  3.2 Liability is capped.
  4. Notices
  4.1 Notices are in writing.
  """

pub fn licence(reworded: [Text]) -> Text { reworded_in(usual, reworded) }

// Each of `reworded` takes the place of the clause whose number it begins with.
pub fn reworded_in(text: Str, reworded: [Text]) -> Text {
  text.lines()
    .map(line => reworded.first_where(it => it.starts_with("{line.cut(' ').0} ")) else "{line}")
    .join("\n")
}

// Checks verdicts, which are written as for `precedence.check`, and how much Review lists.
pub fn check(
  reworded: [Text],
  verdicts: [Text],
  to_settle: Int = 0,
  to_check: Int = 0,
  text: Str = usual,
) {
  read = contract_of(reworded_in(text, reworded))
  precedence.check(read, verdicts)
  review = Review(read)
  expect (reworded, review.problem_count(), review.doubt_count()) == (reworded, to_settle, to_check)
}

// The sentences that Review quotes as each claiming to override everything.
pub fn rival_words(reworded: [Text]) -> List<Text> {
  read = contract_of(licence(reworded))
  Review(read).rivals.map(it => "{read.outline.quote(read.links[it.link].reference.sentence)}")
}

// Each link's reading and then each order's, with a question mark if it's one to check.
pub fn readings_of(read: Contract) -> Text {
  links =
    read.links.map(it => summary(it.reading) + if it.reference.doubt is none { "" } else { "?" })
  orders = read.orders.map(it => {
    precedence.summary(it.reading) + if it.passage.doubt is none { "" } else { "?" }
  })

  (links + orders).join("; ")
}

// The same for the contract that has these words as its 3.1.
pub fn said(words: Str) -> Text { readings_of(contract_of(licence(["3.1 {words}"]))) }

// The words' priorities, without what they only mention.
pub fn priorities(words: Str) -> Text {
  said(words).split_text("; ").filter(it => not it.contains("mentions")).join("; ")
}

// All that's read in a text: its clauses, their headings, its links and its orders.
pub fn all_read(text: Str) -> Text {
  read = contract_of(text)
  clauses = read.outline.clauses.map(it => "{it.label} {it.heading.words().list().join(" ")}")
  "{clauses.join(", ")}: {readings_of(read)}"
}
