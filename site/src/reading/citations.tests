import ./helpers { sentences_in }
import ./parser

const contract = """
  1. One.
  2. Two.
  2.1 List:
  (a) first;
  (b) second:
  (i) inner; and
  (c) third.
  2.2 More.
  2.3 Last.
  3. Three.
  Schedule 1
  1. Local.
  Schedule 2
  """

// Reads the citation that the words begin with, as if they were in the clause that's given. It
// returns the labels, and then the words that are left.
fn cited(words: Str, in_clause: Str = "3") -> Text {
  outline = parser.parse(contract)
  here = Here { outline, clause: outline.find(in_clause) else panic("no such clause") }
  sentence = copy sentences_in(words)[0]
  citation = read_object(Context(here), sentence, 0) else return "nothing"
  var parts = copy citation.labels
  if citation.is_general { parts.push("everything") }
  if citation.is_outside { parts.push("outside") }
  parts.append(citation.exceptions.map(label => "not {label}"))
  rest = sentence.tokens[citation.end..].map(token => token.text)
  parts.join(", ") + if rest.is_empty() { "" } else { " | " + rest.join(" ") }
}

test "numbers are read in each of the usual forms" {
  expect cited("clause 2.1(b)(i) above") == "2.1(b)(i)"
  expect cited("Section 2.2 (More) of this Agreement") == "2.2"
  expect cited("cl. 2") == "2" and cited("§§ 1 and 3") == "1, 3" and cited("Article II") == "2"
  expect cited("2.2") == "2.2" and cited("2.5% interest") == "nothing"
  expect cited("this Agreement") == "everything" and cited("clauses of it") == "nothing"
}

test "lists and ranges name each clause" {
  expect cited("clauses 1, 2.2 and 3") == "1, 2.2, 3"
  expect cited("clause 1 (One), clause 2.2 or the terms of Schedule 1") == "1, 2.2, Schedule 1"
  expect cited("§§ 1, 2 and 3") == "1, 2, 3"
  expect cited("clauses 1 to 3 (inclusive)") == "1, 2, 3"
  expect cited("clauses 2.1, 3 and 2.1 to 2.3") == "2.1, 3, 2.2, 2.3"
  expect cited("clauses 1–2.2") == "1, 2.1, 2.2"
  expect cited("clauses 2.1(a) to (c)") == "2.1(a), 2.1(b), 2.1(c)"
  expect cited("Schedules 1 and 2") == "Schedule 1, Schedule 2"
}

test "what follows a list says where all of it is" {
  expect cited("paragraph (a) and paragraph (c) of clause 2.1") == "2.1(a), 2.1(c)"
  expect cited("paragraph 1 and paragraph 2 of Schedule 1")
    == "Schedule 1 para 1, Schedule 1 para 2"
  expect cited("Section 2.1 and Section 1 of Schedule 1") == "2.1, Schedule 1 para 1"
  expect cited("paragraph (a) of clause 2.1 and clause 3") == "2.1(a), 3"
}

test "a range may say what it's a range of at both ends" {
  expect cited("cl. 1 to cl. 3 (inclusive)") == "1, 2, 3"
  expect cited("clause 2.1(a) to paragraph (c)") == "2.1(a), 2.1(b), 2.1(c)"
  expect cited("Schedule 1 to Schedule 2") == "Schedule 1, Schedule 2"
  expect cited("Schedule 1 to this Agreement") == "Schedule 1 | to this agreement"
  expect cited("Schedule 1 to Annex 2") == "Schedule 1 | to annex 2"
  expect cited("clause 1 to the extent") == "1 | to the extent"
}

test "a range that runs off the end keeps the clauses that are there" {
  expect cited("clauses 2.1 to 2.7") == "2.1, 2.2, 2.3, 2.7"
  expect cited("clauses 2.1(a) to (e)") == "2.1(a), 2.1(b), 2.1(c), 2.1(e)"
  expect cited("Schedules 1 to 4") == "Schedule 1, Schedule 2, Schedule 4"
}

test "a list stops where the sentence goes on" {
  expect cited("clause 1, clause 3 applies") == "1 | , clause 3 applies"
  expect cited("clause 1 and 30 days") == "1 | and 30 days"
  expect cited("clause 1, (a) the Supplier") == "1 | , (a) the supplier"
}

test "a number means what it means where it's written" {
  expect cited("paragraph (a)", in_clause: "2.1(b)(i)") == "2.1(a)"
  expect cited("paragraph (z)", in_clause: "2.1(b)") == "2.1(z)"
  expect cited("paragraph (c) of clause 2.1") == "2.1(c)"
  expect cited("this clause", in_clause: "2.1(b)") == "2.1"
  expect cited("paragraph 1 of Schedule 1") == "Schedule 1 para 1"
  expect cited("paragraph 1", in_clause: "Schedule 1") == "Schedule 1 para 1"
  expect cited("clause 1", in_clause: "Schedule 1") == "1"
}

test "exceptions are read with the citation" {
  expect cited("clause 2 (other than clauses 2.1(a) and 2.3), it")
    == "2, not 2.1(a), not 2.3 | , it"
  expect cited("this Agreement, except for 2.2") == "everything, not 2.2"
  expect cited("clause 2.1 (excluding paragraph (b))") == "2.1, not 2.1(b)"
  expect cited("any other clause (not including 3)") == "everything, not 3"
  expect cited("clause 2, except in winter") == "2 | , except in winter"
}

test "a list goes on after an exception, whatever it's a list of" {
  expect cited("clauses 2 (other than 2.3) and 1") == "2, 1, not 2.3"
  expect cited("clause 2 of this Agreement (other than 2.3) and Schedule 2")
    == "2, Schedule 2, not 2.3"
  expect cited("clause 2 (other than 2.3) of this Agreement and clause 1") == "2, 1, not 2.3"
  expect cited("clauses 2.1 to 2.3 (inclusive) (other than 2.2) and 1")
    == "2.1, 2.2, 2.3, 1, not 2.2"
  expect cited("Schedules 1 (other than paragraph 1) and 2")
    == "Schedule 1, Schedule 2, not Schedule 1 para 1"
  expect cited("clause 2 (except for fraud) and clause 1") == "2, 1"
  expect cited("clause 2 (except for fraud), it") == "2 | ( except for fraud ) , it"
  expect cited("clause 2 (other than 2.1 (save 2.1(a))) and clause 1") == "2, 1, not 2.1"
  expect cited("clause 2 (other than 2.3), clause 1 applies") == "2, not 2.3 | , clause 1 applies"
  expect cited("clause 2 (other than 2.3, as clause 1 says)") == "2, not 2.3 | , as clause 1 says )"
  expect cited("SECTION 2.1 (OTHER THAN PARAGRAPH (b))") == "2.1, not 2.1(b)"
  expect cited("clause 2.1 above to clause 2.3 below") == "2.1, 2.2, 2.3"
}

test "in an exception, \"thereof\" means what it's an exception to" {
  expect cited("Section 2, except Section 2.2 thereof and Section 2.3 thereof, it")
    == "2, not 2.2, not 2.3 | , it"
  expect cited("Section 2 to the contrary (other than Section 2.3 thereof)") == "2, not 2.3"
  expect cited("Section 2.1 (other than paragraph (b) thereof)") == "2.1, not 2.1(b)"
  expect cited("Article II (other than Section 3 thereof)") == "2, not 2.3"
  expect cited("Sections 1 to 3 (other than Section 2 thereof)") == "1, 2, 3, not 2"
  expect cited("Schedule 1 (other than clause 1 thereof)") == "Schedule 1, not Schedule 1 para 1"
  expect cited("clause 1 and Schedule 1 (other than clause 1)") == "1, Schedule 1, not 1"
  expect cited("this Agreement (other than Section 2 thereof)") == "everything, not 2"
  expect cited("Section 2 thereof") == "outside | thereof"
}

test "a section of another document isn't one of this contract's" {
  expect cited("section 2 of the Bribery Act") == "outside | of the bribery act"
  expect cited("clause 2 of its intention") == "2 | of its intention"
}

test "general wording refers to the whole contract without naming it" {
  expect cited("any other provision, it") == "everything | , it"
  expect cited("anything to the contrary the Supplier") == "everything | the supplier"
  expect cited("every other clause other than clause 2") == "everything, not 2"
  expect cited("anything to the contrary in clause 2") == "2"
  expect cited("anything to the contrary in the Order Form") == "nothing"
  expect cited("any other terms that the Customer sends") == "nothing"
  expect cited("anything done by the Customer") == "nothing"
}
