// Checks lists whose items are set out after a colon, divided by semicolons, or lettered.
import ./fixtures { ending_in }
import ./helpers { contract_of, ranked, said }
import ./list_styles { Run, Style, labels, opening, own }
import ./memo
import ./review { Review }

const set_out = """
  Payment is subject to:
  (a) clause 2.1;
  (b) notice being given under clause 1.1; and
  (c) clause 2.2.
  """

test "an item that begins with a number takes the force of the words that open its list" {
  expect ranked(set_out) == "under 2.1 2.2"
  expect said(set_out) == "3.1 yields to 2.1; 3.1(b) mentions 1.1; 3.1 yields to 2.2"
}

test "semicolons divide a list, unless a new statement follows" {
  expect ranked("Notwithstanding clause 2.1; clause 2.2; and clause 2.3, the Supplier shall pay.")
    == "over 2.1 2.2 2.3"
  expect ranked("Payment is subject to clause 2.1; clause 2.2 applies to refunds.") == "under 2.1"
}

test "a list's letters within a line aren't references" {
  words = "Subject to (a) clause 2.1 and (b) clause 2.3, the Supplier shall pay."
  expect ranked(words) == "under 2.1 2.3"
  expect Review(contract_of(ending_in(words))).is_clear()
}

// What opens the list, what comes before each item if N is its number and L its letter, and what
// comes after each but the last.
table Layout  | opener: Str                       | before: Str | after: Str {
  semicolons  | ""                                | " "         | ";"
  colon       | ":"                               | " "         | ";"
  lettered    | ""                                | " (L) "     | ","
  both        | " the following:"                 | " (L) "     | ";"
  set_out     | ":"                               | "\n(L) "    | ";"
  spaced      | " each of the following clauses:" | "\n\n(L) "  | ";"
  no_colon    | ""                                | "\n(L) "    | ";"
  numbered    | ":"                               | "\n4.N "    | ";"
  plain_lines | ":"                               | "\n"        | ";"
  bullets     | ":"                               | "\n\n• "    | ";"
}

table Opener | words: Str                           | is_above: Bool {
  subject_to | "Payment is subject toLIST."         | true
  leading    | "Subject toLIST, it shall pay."      | true
  despite    | "NotwithstandingLIST, it shall pay." | false
  named      | "Clause 4 prevails overLIST."        | false
  denied     | "Payment is not subject toLIST."     | false
}

// An item is a range or a clause, perhaps with an exception, or else only has one further in.
data Item { run: Run, exception: Run?, is_other: Bool }

type Items = List<Item> where 2 <= it.size <= 4

fn Item.words(self, style: Style) -> Text {
  cited = style.list([style.run(@run)])
  if @is_other { return "notice being given under {cited}" }
  "{cited} (other than {style.list([style.run(@exception else return cited)])})"
}

test "however a list is laid out, it ranks just the items that begin with a number" (
  items: Items,
  layout: Layout,
  opener: Opener,
  style: Style,
) {
  var list = "{layout.opener}"
  for index, item in items {
    if index > 0 {
      list += layout.after + if index == items.size - 1 { " and" } else { "" }
    }

    list += layout.before.replace("N", "{index + 1}").replace("L", "abcd"[index..index + 1])
    list += item.words(style)
  }

  sentence = opener.words.replace("LIST", list)
  read = contract_of(opening + sentence)
  ranking = items.filter(it => not it.is_other)
  for clause, label in labels {
    is_meant = ranking.any(it => it.run.has(clause))
      and not ranking.any(it => it.exception is some(run) and run.has(clause))
    is_above = read.ranking.chain(clause, own) is not none
    is_below = read.ranking.chain(own, clause) is not none
    expect (sentence, label, is_above, is_below)
      == (sentence, label, is_meant and opener.is_above, is_meant and not opener.is_above)
  }

  expect Review(read).dead_ends.all(it => it.missing == [])
}

test "numbers that only follow a list, or belong to another, aren't in it" {
  words = each(
    "Payment is subject to clause 2.1; clause 2.2 survives termination.",
    "Payment is subject to clause 2.1; and clause 2.2, however, applies to refunds.",
    "Payment is subject to clause 2.1; clause 2.2, clause 2.3 and clause 1.1 survive.",
    "Payment is subject to clause 2.1; it shall obey clause 1.1; and clause 2.2.",
    "Subject to clause 2.1, payment follows clause 1.1; and clause 2.2.",
    "Subject to clause 2.1, these survive despite termination: clause 1.1; and clause 2.2.",
    "It shall obey: clause 1.1, subject to clause 2.1; clause 2.2; and clause 2.3.",
    "Subject to (a) clause 2.1, it shall obey (a) clause 1.1 and (b) clause 2.2.",
    "Subject to clause 2.1:\n(a) clause 2.2; and\n(b) clause 2.3.",
    "Payment is subject to:\n(a) clause 2.1; and\n(b) notice under:\n(i) clause 2.2.",
    "Payment is subject to:\n(a) clause 2.1.\n\nClause 2.2, if any, survives.\n3.2 Clause 2.3.",
  )
  expect (words, ranked(words)) == (words, "under 2.1")
}

test "a list may say \"clauses\" once, and may go on within an item's line" {
  expect ranked("Subject to clauses 2.1; 1; and 2.3, pay.") == "under 1 1.1 2.1 2.3"
  expect ranked("It is subject to:\n(a) clause 2.1 and (b) clause 2.3.") == "under 2.1 2.3"
  expect ranked("It is subject to:\n- clause 2.1\n- clause 2.3") == "under 2.1 2.3"
}

test "an item that's cited isn't the start of a list" {
  expect said("It shall:\n(a) pay; and\n(b) subject to (a) above, stop.")
    == "3.1(b) yields to 3.1(a)"
}

test "an item with general words before its number is a mention to check" {
  expect said("It is subject to:\n(a) the cap in clause 2.1; and\n(b) clause 2.2.")
    == "3.1 mentions 2.1?; 3.1 yields to 2.2"
}

test "a list's items make exceptions, and have them, without a circle" {
  expect ranked(
    "Despite any other provision, but subject to:\n(a) clause 2.1; and\n(b) clause 2.2, pay."
  ) == "under 2.1 2.2, over 1 1.1 2 2.3 3"
  words = "Despite:\n(a) clause 2 (except as provided in clause 2.2); and\n(b) clause 1.1, pay."
  expect ranked(words) == "over 1.1 2 2.1 2.3"
  expect Review(contract_of(ending_in(words))).problem_count() == 0
}

test "a claim to override everything is one in a list too, and is quoted with its opening" {
  read = contract_of(ending_in("""
    Notwithstanding:
    (a) any Order Form; or
    (b) any other provision of this Agreement, it shall pay.
    3.2 Despite anything else, nobody pays.
    """))
  expect Review(read).rivals.size == 2
  expect memo.write(read, Review(read))
    .contains("“Notwithstanding: … any other provision of this Agreement, it shall pay.”")
}

test "a list's own \"1)\" is no clause, and a list doesn't reach out of its brackets" {
  expect ranked("Subject to: 1) clause 2.1; and 2) clause 2.3, pay.") == "under 2.1 2.3"
  expect ranked("Subject to a) clause 2.1, b) notice or c) clause 2.3, pay.") == "under 2.1 2.3"
  expect ranked("No fee: 1) for goods (except as agreed) or work; or 2) under a lease.") == ""
  expect ranked("It covers goods (subject to clause 2.1) and work; and clause 2.2.") == "under 2.1"
}
