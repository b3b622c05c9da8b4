import ../reading/orders { opening }
import ../rules/fallback
import ./comparison
import ./contract { Contract, contract_of }
import ./licence { licence }
import ./review { Review }
import ./schedules { links_in, scheduled }

pub const usual = "{opening}\n(a) Schedule 2;\n(b) the clauses; and\n(c) the other Schedules."

pub const excepting = "{opening}\n(a) clause 2.2;\n(b) Schedule 2 (other than paragraph 2);\n(c) the clauses; and\n(d) the Schedules."

pub const gappy = "{opening}\n(a) the clauses;\n(b) any Order Form signed under clause 1.1;\n(c) Schedule 9; and\n(d) Schedule 1."

pub const departing =
  scheduled(usual).replace("1. Hosting", "1. Notwithstanding clause 2.1, hosting")

pub const sweeping = "Notwithstanding any other provision of this Agreement,"

pub const rivalled = scheduled(usual)
  .replace("2.1 Liability", "2.1 {sweeping} liability")
  .replace("1. Data loss", "1. {sweeping} data loss")

pub const clashing = scheduled(usual) + "\n2. The Schedules take precedence over the clauses."

// In a label, "S2.1" is short for "Schedule 2 para 1", and "A1" for "Attachment 1".
fn find(contract: Contract, short: Str) -> Int {
  label: Text = if short.starts_with("S") {
    "Schedule {short[1..].replace(".", " para ")}"
  } else if short.starts_with("A") {
    "Attachment {short[1..]}"
  } else {
    short
  }

  contract.outline.find(label) else panic("no such clause")
}

// Checks verdicts such as "S2.1 > 2.1". That's by an order, and ">>" is by a chain. Likewise "x" is
// a conflict of orders, and "xx" one of chains. With "?", nothing ranks the two.
pub fn check(contract: Contract, verdicts: [Text]) {
  for verdict in verdicts {
    [one, _, other] = verdict.words().list() else panic("a verdict has three words")
    first = find(contract, one)
    sign = match fallback.rule(contract.ranking, contract.tierings, first, find(contract, other)) {
      :unranked => "?"
      :by_orders(upper, _, _) => if upper == first { ">" } else { "<" }
      :by_chain(upper, _, _, _) => if upper == first { ">>" } else { "<<" }
      :orders_conflict(_, _) => "x"
      :chains_conflict(_, _) => "xx"
    }

    expect "{one} {sign} {other}" == verdict
  }
}

pub fn is_all_unranked(contract: Contract) -> Bool {
  contract.spans.all(span => {
    fallback.ranks_against(contract.ranking, contract.tierings, span.clause)
      .all(rank => rank.standing == :unranked)
  })
}

test "a list ranks its tiers, on several lines or one" {
  words = each(
    usual,
    usual.replace("\n", " "),
    "{opening} (a) first, Schedule 2; (b) second, the body of this Agreement; and (c) third, the other Schedules.",
  )
  check(contract_of(scheduled(words)), [
    "S2.1 > 2.1", "S2.1 > S3.1", "2.1 > S1.1", "1.1 ? 2.1", "S1 ? S3",
  ])
  check(contract_of(scheduled(words.replace("order", "ascending order"))), [
    "S2.1 < 2.1", "S2.1 < S3.1", "2.1 < S1.1", "1.1 ? 2.1", "S1 ? S3",
  ])
  expect links_in(scheduled(words)) == []
}

test "a list of the contract's parts ranks nothing" {
  words = "This Agreement consists of:\n(a) the clauses; and\n(b) the Schedules."
  expect is_all_unranked(contract_of(scheduled(words)))
}

test "a sentence ranks the body against schedules, and makes no link" {
  words = each(
    "If there is any inconsistency between this Agreement and the Schedules, this Agreement prevails.",
    "The clauses take precedence over the Schedules.",
  )
  verdicts = ["S1", "S1.1", "S2", "S2.1", "S2.2", "S3", "S3.1"].map(it => "2.1 > {it}")
  check(contract_of(scheduled(words)), verdicts)
  expect links_in(scheduled(words)) == []
}

test "a schedule that it leaves out is in no tier" {
  read = contract_of(scheduled("If the clauses conflict with Schedule 1, Schedule 1 prevails."))
  check(read, ["S1.1 > 1.1", "S1.1 > 2.1"])
  expect fallback.ranks_against(read.ranking, read.tierings, find(read, "S2"))
    .all(rank => rank.standing == :unranked)
}

test "the Attachments are a tier, which has no Schedule" {
  order = "The following order of precedence applies: (a) the Attachments; and (b) the clauses."
  read = contract_of(licence(["3.2 {order}"]) + "\nAttachment 1 Prices\n1. Prices are fixed.")
  check(read, ["A1 > 2.1", "S1 ? A1", "S1 ? 2.1"])
  expect Review(read).is_clear()
}

test "other sentences are links" {
  check(contract_of(scheduled("Schedule 2 takes precedence over Schedule 1.")), ["S2 >> S1"])
  check(contract_of(scheduled("Subject to the Schedules, the Supplier shall pay.")), [
    "S1 >> 3.1", "S2 >> 3.1", "S3 >> 3.1", "S1 ? 2.1", "S2 ? 2.1", "S3 ? 2.1",
  ])
}

test "a clause belongs to the tier that names it most closely and doesn't except it" {
  read = contract_of(scheduled(excepting))
  check(read, ["2.2 > S2.1", "S2.1 > 2.1", "2.1 > S2.2", "S2.2 ? S1", "S2 > 2"])
  expect comparison.differences(read, find(read, "2"), find(read, "S2"))
      .map(it => "{read.label(it.second)} {it.standing.name} {read.label(it.first)}")
    == ["Schedule 2 para 2 yields 2", "Schedule 2 yields 2.2"]

  shorter = contract_of(scheduled(excepting.replace("; and\n(d) the Schedules", "")))
  expect fallback.ranks_against(shorter.ranking, shorter.tierings, find(shorter, "S2.2"))
    .all(rank => rank.standing == :unranked)
}

test "a link prevails against an order, and the order is no step in a chain" {
  check(contract_of(departing), ["S1.1 >> 2.1", "1.1 > S1.1", "1.1 ? 2.1"])
}

test "an order doesn't settle two claims to override everything" {
  check(contract_of(rivalled), ["2.1 xx S2.1", "2.1 >> S2.2"])
}

test "two orders conflict only where they rank opposite ways" {
  check(contract_of(clashing), ["2.1 x S1.1", "S2.1 > 2.1", "S2.1 > S1.1"])
}

test "the other tiers rank around an empty one, whose mention gains nothing" {
  read = contract_of(scheduled(gappy))
  check(read, ["1.1 > S1", "2.1 > S1", "1.1 ? 2.1", "S3 ? 1.1", "S3 ? 2.1", "S3 ? S1"])
  expect links_in(scheduled(gappy)) == ["3.1(b) mentions 1.1"]
}

test "links beside an order keep their meaning, and take no exception from its words" {
  expect links_in(scheduled("Subject to clause 2.2, the clauses prevail over Schedule 1."))
    == ["3.1 yields to 2.2"]
  expect links_in(
    scheduled(
      "{sweeping} the order of precedence is: the Schedules (other than Schedule 2); the clauses."
    )
  ) == ["3.1 overrides every other clause"]
  expect links_in(scheduled("{opening}\n(a) Clause 2.2 prevails over clause 2.1;\n(b) Schedule 2."))
    == ["2.2 overrides 2.1"]
}
