// Writes a known set of clauses as a list, in each of the ways that a drafter might, and checks
// that it ranks just those clauses.
import ./helpers { contract_of }
import ./list_styles { Run, Style, labels, opening, own }
import ./review { Review }

// What follows each of a list's members.
table Remark | words: Str {
  heading    | " (Fees)"
  quoted     | " (“Fees”)"
  numbered   | " (Year 1 Fees)"
  lower      | " (limitation of liability)"
  long       | " (which says how much each party may have to pay to the other in a year)"
  place      | " above"
}

type Runs = List<Run> where 1 <= it.size <= 4

// A sentence of clause 4, and whether that puts the list above clause 4 or below it.
table Frame   | words: Str                                         | is_above: Bool {
  subject_to  | "Subject to LIST, it shall pay."                   | true
  despite     | "It shall pay notwithstanding LIST."               | false
  disapplied  | "The limits in LIST shall not apply to lost data." | false
  nothing_in  | "Nothing in LIST shall limit liability for fraud." | false
  prevailing  | "LIST shall prevail over this clause."             | true
  condition   | "If it is late, LIST shall not apply."             | false
  breach      | "If it breaches clause 3, LIST shall not apply to data, ever." | false
  breaches    | "If it breaches clause 1 or clause 3, LIST do not apply to data, ever." | false
  before_verb | "Subject to LIST, clause 3 applies."               | true
  by_number   | "LIST shall prevail over clause 4."                | true
  tiebreak    | "If this clause conflicts with LIST, this clause prevails." | false
}

fn check(frame: Frame, list: Str, is_meant: fn(Int) -> Bool) {
  sentence = frame.words.replace("LIST", list)
  read = contract_of(opening + sentence)
  var above = List<Text>(), below = List<Text>(), meant = List<Text>()
  for clause, label in labels {
    if read.ranking.chain(clause, own) is not none { above.push(label) }
    if read.ranking.chain(own, clause) is not none { below.push(label) }
    if is_meant(clause) { meant.push(label) }
  }

  (ranked, reversed) = if frame.is_above { (above, below) } else { (below, above) }
  expect "{sentence} {ranked.join(" ")}" == "{sentence} {meant.join(" ")}"
  expect reversed == [] and Review(read).dead_ends.all(it => it.missing == [])
}

test "a range ranks its clauses, and an excepted one spares them" (
  run: Run,
  style: Style,
  frame: Frame,
) {
  range = "{style.first()} {style.run(run)}"
  check(frame, range, clause => run.has(clause))
  check(frame, "Clauses 1 to 3 (other than {range})", clause => not run.has(clause))
}

test "a list ranks its clauses, however often it says \"clause\"" (
  runs: Runs,
  style: Style,
  frame: Frame,
) {
  list = style.list(runs.map(run => style.run(run)))
  check(frame, list, clause => runs.any(run => run.has(clause)))
  check(frame, "Clauses 1 to 3 (other than {list})", clause => not runs.any(run => run.has(clause)))
}

test "a remark after each clause changes nothing" (
  runs: Runs,
  remark: Remark,
  style: Style,
  frame: Frame,
) {
  list = style.list(runs.map(run => style.run(run) + remark.words))
  check(frame, list, clause => runs.any(run => run.has(clause)))
  check(frame, "Clauses 1 to 3 (other than {list})", clause => not runs.any(run => run.has(clause)))
}

table Bracket | opening: Str   | closing: Str {
  plain       | "(other than " | ")"
  thereof     | "(other than " | " thereof)"
  save        | "(save for "   | " above)"
  remark      | "(excluding "  | ", which deals with fraud)"
}

data Member { run: Run, exception: Run?, bracket: Bracket }

type Members = List<Member> where 1 <= it.size <= 3

fn Style.member(self, member: Member) -> Text {
  exception = member.exception else return @run(member.run)
  "{@run(member.run)} {member.bracket.opening}{@first()} {@run(exception)}{member.bracket.closing}"
}

test "any clause in a list can have an exception, which is never ranked" (
  members: Members,
  style: Style,
  frame: Frame,
) {
  // "Section 3 thereof" would be 2.3, so only parts of a clause are excepted in that way.
  said = members.map(it => {
    is_whole = it.exception is some(run) and [run.first, run.last].any(end => labels[end].size == 1)
    if is_whole and it.bracket == :thereof { Member { ..it, bracket: :plain } } else { it }
  })

  check(frame, style.list(said.map(member => style.member(member))), clause => {
    members.any(it => it.run.has(clause))
      and not members.any(it => it.exception is some(run) and run.has(clause))
  })
}

table Lead    | words: Str {
  including   | "including"
  unlimited   | "including, without limitation,"
  not_limited | "including but not limited to"
  roundabout  | "including the rights granted by"
  doubtless   | "for the avoidance of doubt, including"
  particular  | "and in particular"
  such_as     | "such as"
  for_example | "for example,"
  abbreviated | "e.g."
}

// An example may be any clause, and needn't be a part of the run that it follows.
data Exemplified { run: Run, lead: Lead, example: Run, exception: Run?, is_apart: Bool }

type Examples = List<Exemplified> where 1 <= it.size <= 3

fn Style.exemplified(self, it: Exemplified) -> Text {
  words = "{@run(it.run)} ({it.lead.words} {@first()} {@run(it.example)}"
  exception = it.exception else return "{words})"
  "{words}{if it.is_apart { ") (other than" } else { " but not" }} {@first()} {@run(exception)})"
}

test "a list goes on after an example, which adds nothing but its exception" (
  members: Examples,
  last: Run,
  style: Style,
  frame: Frame,
) {
  list = style.list(members.map(member => style.exemplified(member)) + [style.run(last)])
  check(frame, list, clause => {
    (last.has(clause) or members.any(it => it.run.has(clause)))
      and not members.any(it => it.exception is some(run) and run.has(clause))
  })
}
