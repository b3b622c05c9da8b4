// Finds the references in a contract, and takes a first view of what each means. It goes by set
// phrases, and a reading that's a guess carries a doubt, which puts it on the review list.
//
// At each token it tries a tiebreak, a list's item, "nothing in…", a statement with a subject,
// words of priority with none, and last a mention. The first that fits takes those words.
import ./carve_outs
import ./citations { Citation }
import ./contexts { Context }
import ./cues { Cue }
import ./exceptions
import ./guesses
import ./item_lists { ItemList, ListOpening }
import ./labels { Here }
import ./list_links
import ./names
import ./nothing_in
import ./outline { Extent, Outline }
import ./passages { Passage }
import ./phrases { Phrase }
import ./predicates { auxiliaries }
import ./references { Doubt, Reference }
import ./sentences { Sentence }
import ./statements
import ./tiebreaks { Tiebreak }
import ./winners { Winner }

// Words that state one of the `orders` are no reference.
pub fn read(outline: Outline, orders: [Passage] = []) -> List<Reference> {
  read_extent(outline, orders, Extent { from: 0, to: outline.text.size })
}

// Reads just the paragraphs that begin in this part of the text.
pub fn read_extent(outline: Outline, orders: [Passage], part: Extent) -> List<Reference> {
  // A clause's latest words may leave a list open, whose items are its subclauses or paragraphs.
  var found = List<Reference>(), left_open = Map<Int, ListOpening>()
  for index, paragraph in outline.paragraphs {
    if not (part.from <= paragraph.extent.from <= part.to) { continue }

    here = Here { outline, clause: paragraph.clause }
    var carried = copy left_open.get(item_lists.owner_of(outline, index) else -1)
    for sentence in sentences.split(outline.text, paragraph.extent) {
      reader = Reader(here, index, sentence.plain())
      lists = list_links.find(here, index, reader.sentence, reader.winner, carried.take())
      found.append(reader.references(lists))
      _ = left_open.swap_remove(paragraph.clause)
      if lists.first_where(it => item_lists.is_left_open(reader.sentence, it.items)) is some(list) {
        left_open[paragraph.clause] = list.opening
      }
    }
  }

  found.retain(reference => not orders.any(order => order.takes(reference)))
  carve_outs.applied(outline, found)
}

type Reader {
  here: Here,
  paragraph: Int,
  sentence: Sentence,
  tiebreak: Tiebreak?,
  // The clause that "notwithstanding" speaks for, in "notwithstanding clause 4, clause 5 prevails".
  winner: Winner?,
}

fn Reader.new(here: Here, paragraph: Int, take sentence: Sentence) -> Reader {
  found = tiebreaks.read(here, sentence)
  winner = winners.withstanding(here, sentence, found?.winner)

  // Once a "notwithstanding" says what's overridden, "in any conflict" doesn't mean everything.
  tiebreak = if winner is not none and found?.is_sideless == true { none } else { found }
  Reader { here, paragraph, sentence, tiebreak, winner }
}

// Words that have been read, up to the token `end`, and the reference that they make, if any.
data Found { reference: Reference?, end: Int }

fn Reader.found(self, phrase: Phrase) -> Found {
  Found { reference: phrase.reference(@here, @paragraph, @sentence), end: phrase.end }
}

fn Reader.references(self, lists: [ItemList]) -> List<Reference> {
  var found = List<Reference>(), at = 0
  while at < @sentence.tokens.size {
    next = @tiebreak_at(at) else @item_at(lists, at) else @reference_in(lists, at) else {
      at += 1
      continue
    }

    // With only semicolons, a list's first item is read along with the words that open it.
    if next.reference is some(it) {
      opened = lists
        .map(list => list.opening.extent)
        .first_where(words => it.phrase.from < words.to < it.phrase.to)
      found.push(Reference { ..it, opening: it.opening else opened })
    }

    at = next.end
  }

  found
}

fn Reader.item_at(self, lists: [ItemList], at: Int) -> Found? {
  list = try lists.first_where(it => it.items.any(item => item.from == at))
  (opening, item) = (list.opening, try list.items.first_where(it => it.from == at))
  read = @found(try list_links.phrase_of(@here, @sentence, opening, item))
  reference =
    read.reference.map(it => Reference { ..it, cue: opening.cue, opening: opening.extent })
  Found { ..read, reference }
}

// A reference stops at the end of its item, or "2.1(a) and (b) notice" would name 2.1(b).
fn Reader.reference_in(self, lists: [ItemList], at: Int) -> Found? {
  next = try @reference_at(at)
  item = lists.flat_map(list => list.items).first_where(it => it.from <= at < it.to < next.end)
    else return next
  shorter = try Reader { ..self, sentence: @sentence.before(item.to) }.reference_at(at)
  Found {
    ..shorter,
    reference: shorter.reference.map(it => Reference { ..it, sentence: @sentence.whole() }),
  }
}

fn Reader.reference_at(self, at: Int) -> Found? {
  phrase = nothing_in.read_link(@here, @sentence, at, from => @begins_reference(from))
    else statements.read(@here, @sentence, at, @winner)
    else @cued(at)
  if phrase is some(it) { @found(it) } else { @mention(at) }
}

fn Reader.begins_reference(self, at: Int) -> Bool {
  @cued(at) is not none or @mention(at) is not none
}

fn Reader.tiebreak_at(self, at: Int) -> Found? {
  if @tiebreak is some(it) and at == it.winner.from { @found(it.phrase()) } else { none }
}

// Reads "subject to clause 9", whose subject is the clause that it's in.
fn Reader.cued(self, at: Int) -> Phrase? {
  cue = try predicates.cue_at(@here, @sentence, at)
  if item_lists.is_opened_by(@here, @sentence, cue) { return none }

  object = predicates.object_of(@here, @sentence, cue) else return @loosely_cued(at, cue)
  if @winner?.subject_of(@here, @sentence, cue) is some(winner) and not object.is_outside {
    return Phrase { from: at, end: object.end, subject: winner, cue, object }
  }

  doubt = guesses.doubt_without_subject(@here, @sentence, at, cue, object.is_outside)
  Phrase { from: at, end: object.end, cue: Cue { ..cue, doubt }, object }
}

const most_loose_words = 10

// In "subject to approval under clause 9", it's the approval that comes first, and not the clause.
fn Reader.loosely_cued(self, from: Int, cue: Cue) -> Phrase? {
  for at in cue.end..cue.end + most_loose_words {
    if @sentence.at(at) is "," | ";" | ":" or cues.read(@sentence, at) is not none { return none }
    object = citations.read(Context(@here), @sentence, at) else continue
    if not object.is_numbered { return none }
    doubted = Cue { ..cue, force: :mentions, doubt: cue.doubt else :loose_cue }
    return Phrase { from, end: object.end, cue: doubted, object }
  }

  none
}

// Reads a citation that has no force, along with any "except for" that leads up to it.
fn Reader.mention(self, at: Int) -> Found? {
  excepting = @sentence.after_any(at, exceptions.excepting)
  object = if excepting is some(end) {
    try citations.read_object(Context(@here), @sentence, exceptions.after_words(@sentence, end))
  } else {
    try citations.read(Context { here: @here, except_under: :yields }, @sentence, at)
  }

  if not object.is_numbered { return none }

  // A winner that's missing is listed with its priority, and needn't be again.
  if @winner is some(it)
      and it.from <= at < it.verb
      and not object.labels.all(label => @here.outline.has(label)) {
    return Found { reference: none, end: object.end }
  }

  // "Its duties under clause 4 are subject to this clause" has no other reference to carry a doubt.
  next = @sentence.skip(object.end, auxiliaries)
  is_unread = @cued(next) is some(it)
    and @found(it).reference is none
    and guesses.follows_other_clause(@here, @sentence, next)
  doubt = if is_unread {
    some(Doubt.nearby_clause)
  } else if object.guess == :named_document and @has_priority_after_name(object.end) {
    object.guess
  } else {
    none
  }

  cue = Cue { from: at, end: excepting else at, force: :mentions, doubt }
  named = Citation { ..object, is_general: false }
  @found(Phrase { from: at, end: object.end, cue, object: named })
}

// In "clause 4 of the Lease shall not apply", the name keeps the number from being read as a
// subject.
fn Reader.has_priority_after_name(self, at: Int) -> Bool {
  end = names.after_document(@sentence, at) else return false
  verb = @sentence.skip(end, auxiliaries)
  predicates.cue_after_verb(@here, @sentence, end) is not none
    or cues.is_verb(@sentence, verb)
    or @sentence.after_any(verb, ["not apply", "notwithstanding ,"]) is not none
    or cues.after_provides_otherwise(@sentence, end) is not none
    or (@sentence.at(verb - 1) is "apply" | "applies"
      and @sentence.find_any(0, at, ["neither"]) is not none)
}
