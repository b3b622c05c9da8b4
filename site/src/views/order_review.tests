import test_tabs { BrowserTab, css }
import ../contract/fixtures {
  clashing, departing, despite_all, gappy_order, rivalled, scheduled, usual_order,
}
import ../helpers { open_review, open_with }

with test_tabs

const quoted = usual_order.replace("\n", " ")

fn reviewed(text: Str, heading: Str) -> BrowserTab {
  tab = open_with(text)
  open_review(tab)
  expect tab.texts(css(".review-top h2")) == [heading]
  tab
}

fn memo(tab: BrowserTab) -> List<Text> {
  tab.click("Download as a memo")
  tab.downloads()[0].text().trim().split_text("\n\n")[1..].map(part => "{part}")
}

test "a plain order leaves nothing to settle" {
  expect reviewed(scheduled(usual_order), "Nothing to settle").count(css(".finding")) == 0
}

test "a departure is listed, and isn't a thing to settle" {
  tab = reviewed(departing, "Nothing to settle")
  note = "This puts Schedule 1 para 1 above 2.1, which the order in 3.1 has in a higher tier."
  expect tab.texts(css(".departures h3")) == ["Departures from the order"]
  expect tab.texts(css(".departures blockquote"))
    == ["Notwithstanding clause 2.1, hosting is daily."]
  expect tab.is_visible(note) and tab.count(css("[role=tab] .badge")) == 0
  expect memo(tab) == [
    "No contradictions or references to nothing were found.",
    "DEPARTURES FROM THE ORDER",
    "Schedule 1 para 1 overrides 2.1. {note}\n  Schedule 1 para 1: “Notwithstanding clause 2.1, hosting is daily.”",
  ]
}

test "claims to override everything still conflict, and only the lower one departs" {
  tab = reviewed(rivalled, "1 thing to settle")
  expect tab.texts(css(".rivals blockquote"))
    == ["{despite_all}, liability is capped.", "{despite_all}, data loss is uncapped."]
  expect tab.texts(css(".departures strong")) == ["2.1 overrides every other clause"]
}

test "two orders that conflict are one thing to settle, and both are quoted" {
  tab = reviewed(clashing, "1 thing to settle")
  other = "The Schedules take precedence over the clauses."
  expect tab.texts(css(".clash blockquote")) == [quoted, other]
  expect memo(tab) == [
    "ORDERS OF PRECEDENCE THAT CONFLICT: For example, the first puts clause 1 above Schedule 1, and the second does the opposite.",
    "Order: Schedule 2, then the clauses, then the Schedules.\n  3.1: “{quoted}”",
    "Order: the Schedules, then the clauses.\n  Schedule 3 para 2: “{other}”",
  ]
}

test "an empty tier is a reading to check, and a missing number a reference to nothing" {
  tab = reviewed(scheduled(gappy_order), "1 thing to settle")
  expect tab.texts(css(".dead-ends .danger")) == ["The contract has no Schedule 9."]
  expect tab.texts(css(".dead-ends .words")) == ["Schedule 9"]
  expect tab.count(css(".doubts .link-card")) == 1
  expect memo(tab).map(part => "{part.cut('.').0}") == [
    "REFERENCES TO NOTHING",
    "Order: the clauses, then an empty tier, then Schedule 9, then Schedule 1",
    "READINGS TO CHECK",
    "Order: the clauses, then an empty tier, then Schedule 9, then Schedule 1",
  ]

  tab.click(css(".agree"))
  expect tab.count(css(".doubts")) == 0 and tab.texts(css(".dead-ends .badge")) == ["Confirmed"]
}

test "several empty tiers are one reading to check, and so is a number that's used twice" {
  _ = reviewed(
    each(
      scheduled(
        usual_order
          .replace("Schedule 2", "the Order Form")
          .replace("the other Schedules", "any Policy")
      ),
      scheduled(usual_order).replace("Schedule 3", "Schedule 2"),
    ),
    "1 reading to check",
  )
}
