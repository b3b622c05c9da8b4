// Finds clauses by what's typed: the start of a number, or words from the clause.
import unicode
import ../reading/outline { Outline }

const most_matches = 100

pub fn matches(outline: Outline, typed: Str) -> List<Int> {
  lower = unicode.lower(typed.trim())
  var ranked = List<(Int, Int)>()
  for clause in 0..outline.clauses.size {
    if closeness(outline, clause, lower) is some(rank) { ranked.push((rank, clause)) }
  }

  ranked.sort()
  ranked.truncate(most_matches)
  ranked.map(((_, clause)) => clause)
}

// The closest match is 0.
fn closeness(outline: Outline, clause: Int, typed: Str) -> Int? {
  query = typed.trim_prefix("clause ").trim_prefix("section ")
  label = outline.clauses[clause].label.lower_ascii()
  if label == query { return 0 }
  if label.starts_with(query) or label == "article {typed}" or label.contains("section {query}") {
    return 1
  }

  // A number that no clause has mustn't find the clause that refers to it.
  if query.get(0) is some('0'..='9') and not query.has(' ') { return none }
  if unicode.lower(outline.title_of(clause)).contains(query) { return 2 }
  if unicode.lower(outline.words_of(clause)).contains(query) { return 3 }
  none
}
