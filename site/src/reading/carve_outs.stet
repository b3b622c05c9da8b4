// Finds the exceptions and examples that one reference gives another in the same sentence. A list's
// items count as part of the sentence that opens it.
import ../rules/priority { opposite }
import ./citations
import ./exceptions
import ./general_words
import ./labels
import ./outline { Extent, Outline }
import ./references { Reference }
import ./sentences

pub fn applied(outline: Outline, found: [Reference]) -> List<Reference> {
  var by_sentence = Map<Int, List<Int>>()
  for index, reference in found {
    for start in starts_of(reference) { by_sentence.get_or_insert(start, []).push(index) }
  }

  List.filled_by(found.size, index => {
    var narrowed = copy found[index]
    for start in starts_of(found[index]) {
      for other in by_sentence.get(start) else continue {
        carve(outline, edit narrowed, found[other])
      }
    }

    if found.get(index + 1) is some(next) { name_examples(outline, edit narrowed, next) }
    narrowed
  })
}

// Where each sentence that the reference is part of begins.
fn starts_of(reference: Reference) -> List<Int> {
  if reference.earlier_opening() is some(opening) {
    [opening.from, reference.sentence.from]
  } else {
    [reference.sentence.from]
  }
}

// "Notwithstanding any other provision, but subject to clause 4" doesn't contradict itself. It
// makes an exception of clause 4, and so does "except for clause 4" elsewhere in the sentence.
fn carve(outline: Outline, edit reference: Reference, other: Reference) {
  if reference.reading.force == :mentions { return }

  // What one item of a list excepts is left out of the others too.
  if reference.opening is not none and other.opening == reference.opening {
    shared = other.reading.exceptions.filter(label => overlaps(outline, reference, label))
    reference.reading.exceptions = citations.merged(reference.reading.exceptions, shared)
  }

  is_in_item = reference.earlier_opening() is not none and other.sentence == reference.sentence

  // Where the sentence hands its priority to another clause, its own "subject to" still limits it.
  is_given =
    reference.is_handed_over and other.reading.subjects == [outline.clauses[reference.clause].label]
  is_opposed = other.reading.force == opposite(reference.reading.force)
    and (other.reading.subjects == reference.reading.subjects or is_in_item or is_given)
  if not is_opposed and not exceptions.excepting.has(other.cue) { return }

  for label in other.reading.targets {
    if not includes_unnamed(outline, reference, label) or reference.reading.exceptions.has(label) {
      continue
    }

    reference.reading.exceptions.push(label)

    // In "…it may not end this other than under clause 4", the exception is to something else.
    if not is_opposed and other.phrase.from > reference.phrase.from {
      reference.doubt = reference.doubt else :exception
    }
  }
}

// "Any other provision, including clause 4" names clause 4, and so never gives way for it. The
// mention is still a link, and is the one that's listed if its number is missing.
fn name_examples(outline: Outline, edit reference: Reference, other: Reference) {
  if not reference.reading.is_blanket or other.reading.force != :mentions { return }
  if other.sentence != reference.sentence or other.phrase.from <= reference.phrase.to { return }

  between =
    sentences.split(outline.text, Extent { from: reference.phrase.to, to: other.phrase.from })
  if not general_words.lead_to_example(between.flat_map(it => it.tokens.map(token => token.text))) {
    return
  }

  named = other.reading.targets.filter(label => {
    outline.has(label) and not reference.reading.subjects.any(own => outline.is_in(label, own))
  })

  reference.reading.targets = citations.merged(reference.reading.targets, named)
}

fn overlaps(outline: Outline, reference: Reference, label: Str) -> Bool {
  reference.reading.is_blanket or reference.reading.targets.any(target => {
    outline.is_in(label, target) or outline.is_in(target, label)
  })
}

// Whether a reference takes in this clause without naming it, as a part or the middle of a range.
fn includes_unnamed(outline: Outline, reference: Reference, label: Str) -> Bool {
  is_named = sentences.split(outline.text, reference.phrase)
    .any(words => words.tokens.any(token => labels.is_written_as(label, token)))
  reference.reading.is_blanket or reference.reading.targets.any(outer => {
    outline.is_part_of(label, outer) or (label == outer and not is_named)
  })
}
