import ../rules/fallback
import ./comparison
import ./fixtures {
  clashing, departing, despite_all, excepting_order, gappy_order, licence, order_opening, rivalled,
  scheduled, usual_order,
}
import ./helpers { check_verdicts, contract_of, find, is_all_unranked, links_in }
import ./review { Review }

test "a list ranks its tiers, on several lines or one" {
  words = each(
    usual_order,
    usual_order.replace("\n", " "),
    "{order_opening} (a) first, Schedule 2; (b) second, the body of this Agreement; and (c) third, the other Schedules.",
  )
  check_verdicts(contract_of(scheduled(words)), [
    "S2.1 > 2.1", "S2.1 > S3.1", "2.1 > S1.1", "1.1 ? 2.1", "S1 ? S3",
  ])
  check_verdicts(contract_of(scheduled(words.replace("order", "ascending order"))), [
    "S2.1 < 2.1", "S2.1 < S3.1", "2.1 < S1.1", "1.1 ? 2.1", "S1 ? S3",
  ])
  expect links_in(scheduled(words)) == []
}

test "a list of the contract's parts ranks nothing" {
  words = "This Agreement consists of:\n(a) the clauses; and\n(b) the Schedules."
  expect is_all_unranked(contract_of(scheduled(words)))
}

test "a sentence ranks the body against schedules, and makes no link" {
  words = each(
    "If there is any inconsistency between this Agreement and the Schedules, this Agreement prevails.",
    "The clauses take precedence over the Schedules.",
  )
  verdicts = ["S1", "S1.1", "S2", "S2.1", "S2.2", "S3", "S3.1"].map(it => "2.1 > {it}")
  check_verdicts(contract_of(scheduled(words)), verdicts)
  expect links_in(scheduled(words)) == []
}

test "a schedule that it leaves out is in no tier" {
  read = contract_of(scheduled("If the clauses conflict with Schedule 1, Schedule 1 prevails."))
  check_verdicts(read, ["S1.1 > 1.1", "S1.1 > 2.1"])
  expect fallback.ranks_against(read.ranking, read.tierings, find(read, "S2"))
    .all(rank => rank.standing == :unranked)
}

test "the Attachments are a tier, which has no Schedule" {
  order = "The following order of precedence applies: (a) the Attachments; and (b) the clauses."
  read = contract_of(licence(["3.2 {order}"]) + "\nAttachment 1 Prices\n1. Prices are fixed.")
  check_verdicts(read, ["A1 > 2.1", "S1 ? A1", "S1 ? 2.1"])
  expect Review(read).is_clear()
}

test "other sentences are links" {
  check_verdicts(contract_of(scheduled("Schedule 2 takes precedence over Schedule 1.")), [
    "S2 >> S1",
  ])
  check_verdicts(contract_of(scheduled("Subject to the Schedules, the Supplier shall pay.")), [
    "S1 >> 3.1", "S2 >> 3.1", "S3 >> 3.1", "S1 ? 2.1", "S2 ? 2.1", "S3 ? 2.1",
  ])
}

test "a clause belongs to the tier that names it most closely and doesn't except it" {
  read = contract_of(scheduled(excepting_order))
  check_verdicts(read, ["2.2 > S2.1", "S2.1 > 2.1", "2.1 > S2.2", "S2.2 ? S1", "S2 > 2"])
  expect comparison.differences(read, find(read, "2"), find(read, "S2"))
      .map(it => "{read.label(it.second)} {it.standing.name} {read.label(it.first)}")
    == ["2.2 prevails Schedule 2", "2 prevails Schedule 2 para 2"]

  shorter = contract_of(scheduled(excepting_order.replace("; and\n(d) the Schedules", "")))
  expect fallback.ranks_against(shorter.ranking, shorter.tierings, find(shorter, "S2.2"))
    .all(rank => rank.standing == :unranked)
}

test "a link prevails against an order, and the order is no step in a chain" {
  check_verdicts(contract_of(departing), ["S1.1 >> 2.1", "1.1 > S1.1", "1.1 ? 2.1"])
}

test "an order doesn't settle two claims to override everything" {
  check_verdicts(contract_of(rivalled), ["2.1 xx S2.1", "2.1 >> S2.2"])
}

test "two orders conflict only where they rank opposite ways" {
  check_verdicts(contract_of(clashing), ["2.1 x S1.1", "S2.1 > 2.1", "S2.1 > S1.1"])
}

test "the other tiers rank around an empty one, whose mention gains nothing" {
  read = contract_of(scheduled(gappy_order))
  check_verdicts(read, ["1.1 > S1", "2.1 > S1", "1.1 ? 2.1", "S3 ? 1.1", "S3 ? 2.1", "S3 ? S1"])
  expect links_in(scheduled(gappy_order)) == ["3.1(b) mentions 1.1"]
}

test "links beside an order keep their meaning, and take no exception from its words" {
  expect links_in(scheduled("Subject to clause 2.2, the clauses prevail over Schedule 1."))
    == ["3.1 yields to 2.2"]
  expect links_in(
    scheduled(
      "{despite_all}, the order of precedence is: the Schedules (other than Schedule 2); the clauses."
    )
  ) == ["3.1 overrides every other clause"]
  expect links_in(
    scheduled("{order_opening}\n(a) Clause 2.2 prevails over clause 2.1;\n(b) Schedule 2.")
  ) == ["2.2 overrides 2.1"]
}
