import ../contract/fixtures { order_opening, scheduled }
import ./helpers { orders_in }
import ./parser

fn items_in(text: Str) -> List<Text> {
  outline = parser.parse(text)
  read(outline).flat_map(it => it.items.map(item => "{outline.quote(item.words)}"))
}

const layouts: List<Text> = [
  "\n(a) ONE;\n(b) TWO; and\n(c) THREE.",
  " (a) ONE; (b) TWO; and (c) THREE.",
  " (i) ONE, (ii) TWO, and (iii) THREE.",
  " 1) ONE; 2) TWO; 3) THREE.",
  "\n(a) ONE; (b) TWO; and (c) THREE.",
  " (a) ONE;\n(b) TWO; and\n(c) THREE.",
  "\n(a) ONE; (b) TWO;\n(c) THREE.",
  "\n\n(1) ONE.\n\n(2) TWO.\n\n(3) THREE.\n\nThe parties agree.",
  "\n3.1.1 ONE;\n3.1.2 TWO; and\n3.1.3 THREE.\n3.1.4 Clause 2.2 survives.",
  "\n- ONE;\n- TWO;\n- THREE.",
  "\n• ONE\n• TWO\n• THREE\n",
  " ONE; TWO; and THREE; provided that it is signed.",
  " ONE, TWO and THREE.",
  " ONE, then TWO, then THREE. Clause 2.2 survives.",
  " ONE, followed by TWO, followed by THREE.",
]

const examples: List<(Text, Text)> = [
  ("Schedule 2", "Schedule 2"),
  ("the clauses", "clauses"),
  ("the other Schedules", "Schedules"),
  ("clause 2.2", "2.2"),
  ("Schedules 1 and 3", "Schedule 1, Schedule 3"),
  ("the terms and conditions of this Agreement", "clauses"),
  (
    "Schedule 2 (other than paragraphs 1 and 2)",
    "Schedule 2, -Schedule 2 para 1, -Schedule 2 para 2",
  ),
  ("the Order Form", ""),
]

type Example = Int where 0 <= it < examples.size

test "each item is a tier, in every layout" (one: Example, two: Example, three: Example) {
  chosen = [one, two, three].map(it => examples[it])
  expected = chosen.map(it => it.1).join(" > ")
    + if chosen.any(it => it.1 == "") { "?" } else { "" }
  for layout in layouts {
    list =
      layout.replace("ONE", chosen[0].0).replace("TWO", chosen[1].0).replace("THREE", chosen[2].0)

    // A long line shows that the text isn't wrapped, which changes how its lines are joined.
    for front in ["DEAL", "DEAL ".repeat(40)] {
      text = "{front}\n{scheduled(order_opening + list)}"
      expect (list, orders_in(text)) == (list, [expected])
      expect items_in(text) == chosen.map(it => it.0)
    }
  }
}

test "an item may count itself off, or be taken for a heading" {
  list = each(
    " (a) first, Schedule 2; (b) second, the body of this Agreement; and (c) third, the other Schedules.",
    " first, Schedule 2, secondly, the clauses, and finally, the Schedules.",
    "\n3.1.1 Schedule 2\n3.1.2 The Clauses\n3.1.3 The Schedules",
    "\n(a) Schedule 2:\n(i) its Part on data; and\n(ii) its forms;\n(b) the clauses;\n(c) the Schedules.",
  )
  expect orders_in(scheduled(order_opening + list)) == ["Schedule 2 > clauses > Schedules"]
}

const pair = "\n(a) Schedule 2; and\n(b) the clauses."

test "an order is introduced in many ways" {
  words = each(
    "The order of precedence is:",
    "Order of priority:",
    "The order of precedence between the documents shall be as follows (highest first):",
    "The documents apply in descending order of priority:",
    "They take precedence in the following order:",
    "Any conflict is resolved in the order listed below:",
    "IN A CONFLICT, THE FOLLOWING ORDER OF PRECEDENCE APPLIES:",
    "Subject to clause 2.2, the following order of prece-\ndence applies.",
    "They rank in this order, from highest to lowest:",
  )
  expect orders_in(scheduled(words + pair)) == ["Schedule 2 > clauses"]
}

test "only \"ascending\" turns it over, and other such words make it a reading to check" {
  expect orders_in(scheduled(order_opening.replace("order", "ascending order") + pair))
    == ["clauses > Schedule 2"]
  words = each("In increasing order of priority:", "The order of priority (lowest first) is:")
  expect orders_in(scheduled(words + pair)) == ["Schedule 2 > clauses?"]
}

test "a list that isn't introduced as an order is none" {
  words = each(
    "This Agreement consists of:",
    "It consists of, in no particular order of priority:",
    "These are not listed in order of precedence:",
    "The order of precedence does not apply to:",
    "The order of precedence is subject to:",
    "Notwithstanding the order of precedence, the Supplier shall obey the following:",
    "It consists of these, in the order of precedence set out in clause 1.1:",
    "They shall be signed in the following order:",
    "In a conflict, the following Order Forms apply:",
  )
  expect orders_in(scheduled(words + pair)) == []
  expect orders_in(
    scheduled("A conflict is escalated in the following order: (a) managers; (b) boards.")
  ) == []
  expect orders_in(scheduled("There is an order of precedence.")) == []
}

test "an order whose list can't be found is a reading to check" {
  expect orders_in(scheduled(order_opening)) == ["?"]
}

test "a clause that an item goes on to mention isn't in its tier" {
  rest = each(
    ", clause 1.1 being ignored",
    " and any terms required by clause 1.1",
    " and the cap in clause 1.1",
    " (which implements clause 1.1)",
  )
  expect orders_in(scheduled(order_opening + pair.replace("2;", "2{rest};")))
    == ["Schedule 2 > clauses"]
}
