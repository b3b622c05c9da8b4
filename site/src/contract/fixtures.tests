// The contracts and the wording that several files of tests share. Most are the licence, with
// some clauses reworded.

pub const plain_licence = """
  1. Licence
  1.1 The Supplier grants a licence.
  2. Liability
  2.1 Liability is capped.
  2.2 Lost profit is excluded.
  2.3 Fraud is uncapped.
  3. Fees
  3.1 The Customer shall pay.
  3.2 Interest is due.
  Schedule 1 Services
  1. Hosting is daily.
  Schedule 2 Data
  1. Data is kept.
  """

pub fn licence(reworded: [Text]) -> Text { reworded_in(plain_licence, reworded) }

// Each of `reworded` takes the place of the clause whose number it begins with.
pub fn reworded_in(text: Str, reworded: [Text]) -> Text {
  text.lines()
    .map(line => reworded.first_where(it => it.starts_with("{line.cut(' ').0} ")) else "{line}")
    .join("\n")
}

// The licence, with these words as its 3.1, and nothing after them.
pub fn ending_in(words: Str) -> Text { "{plain_licence.cut_text("\n3.1 ").0}\n3.1 {words}" }

// The same, but followed by enough schedules for an order to set one apart from the others.
pub fn scheduled(words: Str) -> Text {
  """
    {ending_in(words)}
    Schedule 1 Services
    1. Hosting is daily.
    Schedule 2 Data
    1. Data loss is uncapped.
    2. Backups are weekly.
    Schedule 3 Charges
    1. Fees are monthly.
    """
}

// The licence with more subclauses, and words at the start of some. "S1.1" is Schedule 1's
// paragraph.
pub fn beginning(openings: [(Text, Text)]) -> Text {
  var text = licence([
    "1.1 The Supplier grants a licence.\n1.2 The Supplier shall give support.\n1.3 Copying is barred.",
    "2.2 The Supplier shall pay in full for:\n(a) lost data; and\n(b) fraud.",
  ])
  for (label, words) in openings {
    start: Text = if label == "S1.1" { "Services\n1. " } else { "\n{label} " }
    text = text.replace(start, "{start}{words} ")
  }

  text
}

pub const despite_all = "Notwithstanding any other provision of this Agreement"

pub const order_opening = "If there is a conflict, the following order of precedence applies:"

pub const usual_order =
  "{order_opening}\n(a) Schedule 2;\n(b) the clauses; and\n(c) the other Schedules."

pub const excepting_order = "{order_opening}\n(a) clause 2.2;\n(b) Schedule 2 (other than paragraph 2);\n(c) the clauses; and\n(d) the Schedules."

pub const gappy_order = "{order_opening}\n(a) the clauses;\n(b) any Order Form signed under clause 1.1;\n(c) Schedule 9; and\n(d) Schedule 1."

pub const departing =
  scheduled(usual_order).replace("1. Hosting", "1. Notwithstanding clause 2.1, hosting")

pub const rivalled = scheduled(usual_order)
  .replace("2.1 Liability", "2.1 {despite_all}, liability")
  .replace("1. Data loss", "1. {despite_all}, data loss")

pub const clashing = scheduled(usual_order) + "\n2. The Schedules take precedence over the clauses."

pub const subject_to_all = "Subject to the terms and conditions of this Agreement,"

pub const all_subject = beginning([
  ("1.1", subject_to_all),
  ("1.2", subject_to_all),
  ("1.3", "Except as otherwise provided in this Agreement,"),
])

pub const overridden_cap =
  beginning([("2.1", "{despite_all},"), ("2.2", "Notwithstanding clause 2.1,")])

pub const with_order = beginning([("1.1", subject_to_all), ("S1.1", subject_to_all)])
  .replace("shall pay.", "shall pay. The clauses take precedence over the Schedules.")

// Another contract, whose cap shares clause 3 with a carve-out.
pub const capped = """
  1. Charges
  1.1 The Customer shall pay.
  2. Indemnity
  2.1 The Supplier shall indemnify.
  3. Liability
  3.1 Fraud is uncapped.
  3.2 Liability is capped.
  4. Notices
  4.1 Notices are in writing.
  """

pub const indemnity =
  "2.1 Subject to clause 3 (including clause 3.2) and clause 1.1, it shall indemnify."

pub const carve_out = "3.1 Nothing in this clause 3 shall limit the Customer's payment obligations under this agreement."

// Two contracts whose numbers start afresh.
pub const articles = """
  ARTICLE I SERVICES
  Section 1. The Supplier shall host.
  Section 2. Subject to Article II, it shall keep backups.
  ARTICLE II LIABILITY
  Section 1. Liability is capped.
  Section 2. Notwithstanding Section 1, fraud is uncapped.
  """

pub const parts = """
  1. Liability
  1.1 Subject to paragraph 1 of Part 2 of Schedule 1, liability is capped.
  Schedule 1 Charges
  Part 1 Fees
  1. Fees are monthly.
  Part 2 Credits
  1. Credits are uncapped.
  2. Subject to paragraph 1, credits lapse.
  """
