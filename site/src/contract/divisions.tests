// Checks contracts whose numbers start afresh in each Article, or in each Part of a schedule.
import ./contract { Contract, contract_of }
import ./review { Review }

pub const articles = """
  ARTICLE I SERVICES
  Section 1. The Supplier shall host.
  Section 2. Subject to Article II, it shall keep backups.
  ARTICLE II LIABILITY
  Section 1. Liability is capped.
  Section 2. Notwithstanding Section 1, fraud is uncapped.
  """

pub const parts = """
  1. Liability
  1.1 Subject to paragraph 1 of Part 2 of Schedule 1, liability is capped.
  Schedule 1 Charges
  Part 1 Fees
  1. Fees are monthly.
  Part 2 Credits
  1. Credits are uncapped.
  2. Subject to paragraph 1, credits lapse.
  """

// Each pair of clauses that one link ranks.
fn pairs(read: Contract) -> List<Text> {
  var found = List<Text>()
  for upper in 0..read.spans.size {
    for lower in 0..read.spans.size {
      if read.ranking.wordings.any(wording => wording.ranks(upper, lower)) {
        found.push("{read.label(upper)} over {read.label(lower)}")
      }
    }
  }

  found
}

test "an Article's Sections are its subclauses, and each has a name of its own" {
  read = contract_of(articles)
  expect read.outline.clauses.map(clause => clause.label) == [
    "Article 1", "Article 1 Section 1", "Article 1 Section 2",
    "Article 2", "Article 2 Section 1", "Article 2 Section 2",
  ]
  expect pairs(read) == [
    "Article 2 over Article 1 Section 2",
    "Article 2 Section 1 over Article 1 Section 2",
    "Article 2 Section 2 over Article 1 Section 2",
    "Article 2 Section 2 over Article 2 Section 1",
  ]
  expect Review(read).is_clear()
  expect pairs(contract_of(articles.replace("to Article", "to Section 2 of Article"))) == [
    "Article 2 Section 2 over Article 1 Section 2",
    "Article 2 Section 2 over Article 2 Section 1",
  ]
}

test "so are a Part's paragraphs" {
  read = contract_of(parts)
  expect pairs(read) == [
    "Schedule 1 Part 2 para 1 over 1.1",
    "Schedule 1 Part 2 para 1 over Schedule 1 Part 2 para 2",
  ]
  expect Review(read).is_clear()
  expect pairs(contract_of(parts.replace("paragraph 1 of ", ""))) == [
    "Schedule 1 Part 2 over 1.1",
    "Schedule 1 Part 2 para 1 over 1.1",
    "Schedule 1 Part 2 para 1 over Schedule 1 Part 2 para 2",
    "Schedule 1 Part 2 para 2 over 1.1",
  ]
}
