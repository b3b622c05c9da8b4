// Writes a small contract a sentence at a time, and corrects it, while keeping its own account of
// what each link should mean. model.tests works out from that account what the page should say.
import ../reading/references { Reading }
import ../rules/priority { Force }
import ./contract { Contract }
import ./corrections { Draft }
import ./links
import ./list_styles { Label, Run, Style, labels }

// No clause has this number.
const absent = "9"

const opening = "It shall pay."

// A sentence. It speaks for the clause that it's in, unless it names a SUBJECT.
pub table Frame   | words: Str                                         | force: Force | takes_general: Bool {
  subject_to      | "Subject to LIST, it shall act."                   | :yields      | true
  except_as       | "Except as provided in LIST, it shall act."        | :yields      | true
  named_yields    | "Clause SUBJECT is subject to LIST."               | :yields      | true
  prevailing      | "LIST shall prevail over this provision."          | :yields      | true
  notwithstanding | "Notwithstanding LIST, it shall act."              | :overrides   | true
  despite         | "It shall act despite LIST."                       | :overrides   | true
  nothing_in      | "Nothing in LIST shall limit liability for fraud." | :overrides   | true
  disapplied      | "The limits in LIST shall not apply to lost data." | :overrides   | false
  named_overrides | "Clause SUBJECT takes precedence over LIST."       | :overrides   | true
  under           | "Under LIST, it shall act."                        | :mentions    | false
  saving          | "Without prejudice to LIST, it shall act."         | :mentions    | true
}

pub type Runs = List<Run> where it.size <= 3

// With no targets, it's general wording. One that `adds_the_rest` is too, but names its targets.
pub data Said {
  own: Label,
  frame: Frame,
  subject: Label,
  targets: Runs,
  exceptions: Runs,
  names_absent: Bool,
  adds_the_rest: Bool,
  style: Style,
}

fn Said.is_general(self) -> Bool {
  @targets.is_empty() or (@adds_the_rest and @frame.takes_general)
}

fn Said.sentence(self) -> Text {
  members = @targets.map(run => @style.run(run)) + if @names_absent { ["{absent}"] } else { [] }
  var list = if @targets.is_empty() { "Any other provision" } else { @style.list(members) }
  if @is_general() and not @targets.is_empty() { list += " and the other terms of this Agreement" }
  if not @exceptions.is_empty() {
    list += " (other than {@style.list(@exceptions.map(run => @style.run(run)))})"
  }

  // A sentence has to begin with a capital, which "§" isn't.
  words = @frame.words.replace("SUBJECT", labels[@subject]).replace("LIST", list)
  if words.starts_with("§") { "The terms of {words}" } else { words }
}

fn Said.meaning(self) -> Reading? {
  subjects: List<Text> = [labels[if @frame.words.contains("SUBJECT") { @subject } else { @own }]]
  if @targets.is_empty() and not @frame.takes_general {
    // The words aren't a reference, though the numbers in their exception are mentioned.
    if @exceptions.is_empty() { return none }
    return Reading { subjects, force: :mentions, targets: named_by(@exceptions) }
  }

  is_absent = @names_absent and not @targets.is_empty()
  Reading {
    subjects,
    force: @frame.force,
    targets: named_by(@targets) + if is_absent { ["{absent}"] } else { [] },
    is_blanket: @is_general(),
    exceptions: named_by(@exceptions),
  }
}

// A range names each clause in it that isn't part of another in it.
fn named_by(runs: [Run]) -> List<Text> {
  runs.flat_map(run => {
    inside = labels.filter(label => labels.find(label) is some(clause) and run.has(clause))
    inside.filter(label => not inside.any(outer => outer != label and label.starts_with(outer)))
  })
}

// What the lawyer chooses in the form, in which none is a number that no clause has.
pub data Chosen {
  subjects: Subjects,
  force: Force,
  targets: Names,
  adds_the_rest: Bool,
  exceptions: Names,
}

pub type Subjects = List<Label> where 1 <= it.size <= 2
pub type Names = List<Label?> where it.size <= 2

fn Chosen.reading(self) -> Reading {
  Reading {
    subjects: @subjects.map(clause => labels[clause]),
    force: @force,
    targets: spelled(@targets),
    is_blanket: @targets.is_empty() or @adds_the_rest,
    exceptions: spelled(@exceptions),
  }
}

fn spelled(names: [Label?]) -> List<Text> {
  names.map(name => if name is some(clause) { labels[clause] } else { "{absent}" })
}

pub type Action =
  | write(Said)
  | add(own: Label, chosen: Chosen)
  | correct(pick: u8, chosen: Chosen)
  | confirm(pick: u8)
  | forget(pick: u8)

// A link as it should be. One that was added by hand has no `found`.
pub data Expected {
  own: Int,
  sentence: Text,
  found: Reading?,
  is_doubtful: Bool = false,
  correction: Reading? = none,
}

pub fn Expected.reading(self) -> Reading {
  @correction else @found else panic("it has one of them")
}

pub data Drafting { draft: Draft, said: List<Said> = [], expected: List<Expected> = [] }

pub fn Drafting.new() -> Drafting { Drafting { draft: Draft { text: written([]) } } }

fn written(all: [Said]) -> Text {
  var text = ""
  for clause, label in labels {
    number = if label.cut('(').1 is some(item) { "({item}" } else { "{label}." }
    sentences = all.filter(said => said.own == clause).map(said => " {said.sentence()}")
    text += "{number} {opening}{sentences.join("")}\n"
  }

  text
}

pub fn Drafting.apply(edit self, action: Action) {
  match action {
    :write(said) => @write(said)
    :add(own, chosen) => @add(own, chosen.reading())
    :correct(pick, chosen) => if @picked(pick) is some(link) { @correct(link, chosen.reading()) }
    :confirm(pick) => if @picked(pick) is some(link) {
      @correct(link, copy Contract(@draft).links[link].reading)
    }
    :forget(pick) => if @picked(pick) is some(link) { @correct(link, none) }
  }

  // Added links rest on a clause's opening sentence, so they come before its others.
  @expected.sort_by(it => (it.own, it.found is not none))
}

fn Drafting.picked(self, pick: u8) -> Int? {
  if @expected.is_empty() { none } else { Int(pick) % @expected.size }
}

fn Drafting.write(edit self, said: Said) {
  @said.push(said)
  @draft.text = written(@said)
  found = said.meaning() else return

  // A sentence that's repeated in a clause shares its correction.
  (own, sentence) = (Int(said.own), said.sentence())
  correction =
    copy @expected.first_where(it => it.own == own and it.sentence == sentence)?.correction
  @expected.push(Expected { own, sentence, found, is_doubtful: said.frame == :saving, correction })
}

fn Drafting.add(edit self, own: Int, reading: Reading) {
  outline = copy Contract(@draft).outline
  @draft.add(links.new_anchor(outline, @draft, own, links.sentences_of(outline, own)[0]), reading)
  @expected.push(Expected { own, sentence: opening, found: none, correction: reading })
}

// With no reading, this takes a correction back.
fn Drafting.correct(edit self, link: Int, reading: Reading?) {
  anchor = copy Contract(@draft).links[link].anchor
  if reading is some(it) { @draft.correct(anchor, it) } else { @draft.forget(anchor) }

  before = copy @expected[link]
  if before.found is none {
    _ = @expected.remove(link)
    if reading is not none { @expected.push(Expected { ..before, correction: reading }) }
    return
  }

  for edit it in @expected {
    if it.own == before.own and it.sentence == before.sentence { it.correction = reading }
  }
}
