// The contracts and the wording that several files of tests share.

pub const plain_licence = """
  1. Licence
  1.1 The Supplier grants a licence.
  2. Liability
  2.1 Liability is capped.
  2.2 Lost profit is excluded.
  2.3 Fraud is uncapped.
  3. Fees
  3.1 The Customer shall pay.
  3.2 Interest is due.
  Schedule 1 Services
  1. Hosting is daily.
  Schedule 2 Data
  1. Data is kept.
  """

pub fn licence(reworded: [Text]) -> Text { reworded_in(plain_licence, reworded) }

// Each of `reworded` takes the place of the clause whose number it begins with.
pub fn reworded_in(text: Str, reworded: [Text]) -> Text {
  text.lines()
    .map(line => reworded.first_where(it => it.starts_with("{line.cut(' ').0} ")) else "{line}")
    .join("\n")
}

// Another, whose cap shares clause 3 with a carve-out.
pub const capped = """
  1. Charges
  1.1 The Customer shall pay.
  2. Indemnity
  2.1 The Supplier shall indemnify.
  3. Liability
  3.1 Fraud is uncapped.
  3.2 Liability is capped.
  4. Notices
  4.1 Notices are in writing.
  """

pub const despite_all = "Notwithstanding any other provision of this Agreement"

pub fn contract_with(words: Str) -> Text {
  """
    1. Services
    1.1 The Supplier shall host the platform.
    2. Liability
    2.1 Liability is capped.
    2.2 Lost profit is excluded.
    2.3 Fraud is uncapped.
    3. Data
    3.1 {words}
    """
}

pub fn scheduled(words: Str) -> Text {
  """
    1. Services
    1.1 The Supplier shall host the platform.
    2. Liability
    2.1 Liability is capped.
    2.2 Fraud is uncapped.
    3. Conflicts
    3.1 {words}
    Schedule 1 Services
    1. Hosting is daily.
    Schedule 2 Data
    1. Data loss is uncapped.
    2. Backups are weekly.
    Schedule 3 Charges
    1. Fees are monthly.
    """
}

pub const order_opening = "If there is a conflict, the following order of precedence applies:"

pub const usual_order =
  "{order_opening}\n(a) Schedule 2;\n(b) the clauses; and\n(c) the other Schedules."

pub const excepting_order = "{order_opening}\n(a) clause 2.2;\n(b) Schedule 2 (other than paragraph 2);\n(c) the clauses; and\n(d) the Schedules."

pub const gappy_order = "{order_opening}\n(a) the clauses;\n(b) any Order Form signed under clause 1.1;\n(c) Schedule 9; and\n(d) Schedule 1."

pub const departing =
  scheduled(usual_order).replace("1. Hosting", "1. Notwithstanding clause 2.1, hosting")

pub const sweeping = "Notwithstanding any other provision of this Agreement,"

pub const rivalled = scheduled(usual_order)
  .replace("2.1 Liability", "2.1 {sweeping} liability")
  .replace("1. Data loss", "1. {sweeping} data loss")

pub const clashing = scheduled(usual_order) + "\n2. The Schedules take precedence over the clauses."

const plain = """
  1. Licence
  1.1 The Supplier grants a licence.
  1.2 The Supplier shall give support.
  1.3 The Customer shall not copy the software.
  2. Liability
  2.1 Liability is capped.
  2.2 The Supplier shall pay in full for:
  (a) lost data; and
  (b) fraud.
  3. Fees
  3.1 The Customer shall pay monthly.
  Schedule 1 Services
  1. Hosting is daily.
  """

// Puts words at the start of clauses' sentences. "S1.1" is the schedule's paragraph.
pub fn beginning(openings: [(Text, Text)]) -> Text {
  var text: Text = plain
  for (label, words) in openings {
    start: Text = if label == "S1.1" { "Services\n1. " } else { "\n{label} " }
    text = text.replace(start, "{start}{words} ")
  }

  text
}

pub const subject_to_all = "Subject to the terms and conditions of this Agreement,"

pub const all_subject = beginning([
  ("1.1", subject_to_all),
  ("1.2", subject_to_all),
  ("1.3", "Except as otherwise provided in this Agreement,"),
])

pub const overridden_cap = beginning([("2.1", sweeping), ("2.2", "Notwithstanding clause 2.1,")])

pub const with_order = beginning([("1.1", subject_to_all), ("S1.1", subject_to_all)])
  .replace("monthly.", "monthly. The clauses take precedence over the Schedules.")

pub const indemnity =
  "2.1 Subject to clause 3 (including clause 3.2) and clause 1.1, it shall indemnify."

pub const carve_out = "3.1 Nothing in this clause 3 shall limit the Customer's payment obligations under this agreement."

pub const articles = """
  ARTICLE I SERVICES
  Section 1. The Supplier shall host.
  Section 2. Subject to Article II, it shall keep backups.
  ARTICLE II LIABILITY
  Section 1. Liability is capped.
  Section 2. Notwithstanding Section 1, fraud is uncapped.
  """

pub const parts = """
  1. Liability
  1.1 Subject to paragraph 1 of Part 2 of Schedule 1, liability is capped.
  Schedule 1 Charges
  Part 1 Fees
  1. Fees are monthly.
  Part 2 Credits
  1. Credits are uncapped.
  2. Subject to paragraph 1, credits lapse.
  """
