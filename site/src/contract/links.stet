// Joins the references that the page found with the lawyer's corrections.
import ../reading/outline { Extent, Outline }
import ../reading/reader
import ../reading/references { Reading, Reference }
import ../reading/sentences
import ./corrections { Anchor, Draft, Words, no_place }

pub table Origin | label: Str {
  found          | "As found"
  confirmed      | "Confirmed"
  corrected      | "Corrected"
  added          | "Added"
}

// A reference, with the reading that's in force for it.
pub data Link { anchor: Anchor, reference: Reference, reading: Reading, origin: Origin }

// Returns the links in the order of the text.
pub fn all(outline: Outline, draft: Draft) -> List<Link> {
  var links = List<Link>()
  for reference in reader.read(outline) {
    links.push(link_for(draft, anchor_of(outline, reference), reference))
  }

  for correction in draft.corrections {
    if added_link(outline, correction.anchor, correction.reading) is some(link) { links.push(link) }
  }

  links.sort_by(link => link.reference.phrase.from)
  links
}

fn link_for(draft: Draft, anchor: Anchor, reference: Reference) -> Link {
  claim result.reading == (draft.reading_at(anchor) else reference.reading)

  reading = draft.reading_at(anchor)
    else return Link { anchor, reference, reading: reference.reading, origin: :found }
  origin: Origin = if reading == reference.reading { :confirmed } else { :corrected }
  Link { anchor, reference, reading, origin }
}

// A link that's added by hand rests on a whole sentence, and is marked at the end of that.
fn added_link(outline: Outline, anchor: Anchor, reading: Reading) -> Link? {
  if not anchor.is_added { return none }

  for clause, it in outline.clauses {
    if it.label != anchor.label { continue }
    sentence = sentences_of(outline, clause)
        .first_where(extent => one_line(outline.quote(extent)) == anchor.sentence)
      else continue
    phrase = Extent { from: sentence.to, to: sentence.to }
    return Link {
      anchor,
      reference: Reference { clause, sentence, phrase, reading },
      reading,
      origin: :added,
    }
  }

  none
}

pub fn sentences_of(outline: Outline, clause: Int) -> List<Extent> {
  outline.paragraphs
    .filter(paragraph => paragraph.clause == clause)
    .flat_map(paragraph => sentences.split(outline.text, paragraph.extent).map(it => it.whole()))
}

pub fn anchor_of(outline: Outline, reference: Reference) -> Anchor {
  to = one_line(outline.quote(Extent { ..reference.sentence, to: reference.phrase.to })).size
  words = Words { from: to - one_line(outline.quote(reference.phrase)).size, to }
  Anchor { ..anchor_at(outline, reference.clause, reference.sentence, no_place), words }
}

pub fn anchor_at(outline: Outline, clause: Int, sentence: Extent, place: Int) -> Anchor {
  Anchor {
    label: outline.clauses[clause].label,
    sentence: one_line(outline.quote(sentence)),
    place,
  }
}

// Returns an anchor for one more link that's added to this sentence by hand.
pub fn new_anchor(outline: Outline, draft: Draft, clause: Int, sentence: Extent) -> Anchor {
  var anchor = Anchor { ..anchor_at(outline, clause, sentence, 0), is_added: true }
  while draft.reading_at(anchor) is not none { anchor.place += 1 }
  anchor
}

pub fn one_line(words: Str) -> Text { words.words().list().join(" ") }
