import ../reading/passages { OrderReading }
import ../reading/tier_names { TierReading }
import ./contract { Contract, revised }
import ./corrections { Anchor, Draft }
import ./fixtures { gappy_order, scheduled, usual_order }
import ./helpers { check_verdicts, is_all_unranked }
import ./links

// Returns a draft in which the first order has been corrected.
fn corrected(text: Str, change: fn(edit OrderReading)) -> Draft {
  var draft = Draft { text }
  var order = copy Contract(draft).orders[0]
  change(edit order.reading)
  draft.correct_order(order.anchor, order.reading)
  draft
}

test "moved tiers outlast an edit elsewhere, but not one to the order's words" {
  draft = corrected(scheduled(usual_order), it => it.tiers.swap(0, 1))
  check_verdicts(Contract(draft), ["2.1 > S2.1", "S2.1 > S1"])

  elsewhere =
    draft.text.replace("a licence.", "a lease.\n1.2 It is new.").replace("the other", "the\n other")
  check_verdicts(Contract(revised(draft, elsewhere)), ["2.1 > S2.1", "1.2 > S2.1"])

  (words, others) = each(
    ("(a) Schedule 2", "(a) Schedule 3"),
    ("(a) Schedule 2;", "(a) Schedule 3; and"),
    ("a conflict", "any conflict"),
    ("other Schedules.", "other Schedules.\n(d) The Exhibits."),
  )
  afresh = revised(draft, draft.text.replace(words, others))
  expect afresh.orders == []
  check_verdicts(Contract(afresh), [if others.contains("3") { "S3 > 2.1" } else { "S2 > 2.1" }])
}

test "a tier can be given clauses" {
  draft = corrected(scheduled(gappy_order), it => it.tiers[1].labels.push("Schedule 3"))
  check_verdicts(Contract(draft), ["2.1 > S3", "S3 > S1"])
}

test "what's said to be no order ranks nothing, as an order or as a link" {
  words = each(usual_order, "The clauses prevail over Schedule 1.")
  expect is_all_unranked(Contract(corrected(scheduled(words), it => { it.is_order = false })))
}

test "a confirmation goes if a range comes to mean more, but not if the Schedules do" {
  text = scheduled("The clauses prevail over NAMED.").replace("Schedule 2 Data", "Annex 2 Data")
  (named, kept) = each(("Schedules 1 to 3", 0), ("the Schedules", 1))
  draft = corrected(text.replace("NAMED", named), _ => {})
  expect Contract(draft).orders[0].origin == :confirmed
  later = revised(draft, draft.text.replace("Annex", "Schedule"))
  expect later.orders.size == kept
  check_verdicts(Contract(later), ["2.1 > S2"])
}

test "orders can be added to a sentence, and go with it" {
  var draft = Draft { text: scheduled("Data terms come first.") }
  outline = copy Contract(draft).outline
  own = outline.find("3.1") else panic("no such clause")
  anchor = Anchor {
    ..links.anchor_at(outline, own, links.sentences_of(outline, own)[0], 0),
    is_added: true,
  }

  for label in ["Schedule 2", "Schedule 3"] {
    tiers: List<TierReading> = [TierReading { labels: [label] }, TierReading { groups: [:body] }]
    draft.add_order(anchor, OrderReading { tiers })
  }

  check_verdicts(Contract(draft), ["S2.1 > 2.1", "S3 > 2.1", "S1 ? 2.1"])
  edited = draft.text.replace("first", "last")
  expect Contract(Draft { ..draft, text: edited }).stranded_orders == draft.orders
  expect revised(draft, edited).orders == []
}
