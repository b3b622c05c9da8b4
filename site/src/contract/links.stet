// Joins the references that the page found with the lawyer's corrections.
import ../reading/outline { Extent, Outline }
import ../reading/reader
import ../reading/references { Reading, Reference }
import ../reading/sentences
import ./corrections { Anchor, Correction, Draft, Words, no_place }

pub table Origin | label: Str {
  found          | "As found"
  confirmed      | "Confirmed"
  corrected      | "Corrected"
  added          | "Added"
}

// A reference, with the reading that's in force for it.
pub data Link { anchor: Anchor, reference: Reference, reading: Reading, origin: Origin }

// No reference that was found is lost, nor a link that was added to a sentence that's still there,
// and there's no other link.
pub spec fn are_links_of(
  outline: Outline,
  draft: Draft,
  found: [Reference],
  links: [Link],
) -> Bool {
  is_kept = every reference in found {
    any link in links { is_found_as(outline, draft, reference, link) }
  }

  is_added_kept = every correction in draft.corrections {
    if applies(outline, correction.anchor) {
      any link in links { is_added_by(outline, correction, link) }
    }
  }

  is_kept and is_added_kept and every link in links {
    (any reference in found { is_found_as(outline, draft, reference, link) })
      or any correction in draft.corrections { is_added_by(outline, correction, link) }
  }
}

spec fn is_found_as(outline: Outline, draft: Draft, reference: Reference, link: Link) -> Bool {
  opaque
  link.reference == reference
    and link.anchor == anchor_of(outline, reference)
    and is_read_as_corrected(draft, link)
}

// The link has the lawyer's reading if she gave one, and otherwise the page's, and it says which.
spec fn is_read_as_corrected(draft: Draft, link: Link) -> Bool {
  match link.origin {
    :found => draft.reading_at(link.anchor) is none and link.reading == link.reference.reading
    :confirmed =>
      draft.reading_at(link.anchor) == link.reading and link.reading == link.reference.reading
    :corrected =>
      draft.reading_at(link.anchor) == link.reading and link.reading != link.reference.reading
    :added => false
  }
}

spec fn is_added_by(outline: Outline, correction: Correction, link: Link) -> Bool {
  opaque
  link.origin == :added
    and correction.anchor.is_added
    and link.anchor == correction.anchor
    and link.reading == correction.reading
    and is_sentence_of(outline, link.anchor, link.reference.clause, link.reference.sentence)
}

pub spec fn is_sentence_of(
  outline: Outline,
  anchor: Anchor,
  clause: Int,
  sentence: Extent,
) -> Bool {
  0 <= clause < outline.clauses.size
    and outline.clauses[clause].label == anchor.label
    and sentence_in(outline, clause, anchor.sentence) == sentence
}

// Whether the anchor adds something to a sentence that the contract has.
pub spec fn applies(outline: Outline, anchor: Anchor) -> Bool {
  opaque
  anchor.is_added and any clause, it in outline.clauses {
    it.label == anchor.label and sentence_in(outline, clause, anchor.sentence) is not none
  }
}

// Returns the links in the order of the text.
pub fn all(outline: Outline, draft: Draft, found: [Reference]) -> List<Link> {
  claim are_links_of(outline, draft, found, result)
  claim result.count(link => link.origin != :added) == found.size
  claim every i in 1..result.size {
    result[i - 1].reference.phrase.from <= result[i].reference.phrase.from
  }

  var links = found.map(reference => link_for(outline, draft, reference))
  prove links.count(link => link.origin != :added) == found.size
  links.append(added_links(outline, draft))
  links.sort_by(link => link.reference.phrase.from)
  links
}

fn added_links(outline: Outline, draft: Draft) -> List<Link> {
  claim every correction in draft.corrections {
    if applies(outline, correction.anchor) {
      any link in result { is_added_by(outline, correction, link) }
    }
  }

  claim every link in result {
    link.origin == :added
      and any correction in draft.corrections { is_added_by(outline, correction, link) }
  }

  var links = List<Link>()
  for correction in draft.corrections {
    if added_link(outline, correction) is some(link) { links.push(link) }
  }

  links
}

fn link_for(outline: Outline, draft: Draft, reference: Reference) -> Link {
  claim is_found_as(outline, draft, reference, result) and result.origin != :added

  anchor = anchor_of(outline, reference)
  reading = draft.reading_at(anchor)
    else return Link { anchor, reference, reading: reference.reading, origin: :found }
  origin: Origin = if reading == reference.reading { :confirmed } else { :corrected }
  Link { anchor, reference, reading, origin }
}

// A link that's added by hand rests on a whole sentence, and is marked at the end of that.
fn added_link(outline: Outline, correction: Correction) -> Link? {
  claim if result is some(link) { is_added_by(outline, correction, link) }
  claim (result is not none) == applies(outline, correction.anchor)

  (anchor, reading) = (correction.anchor, correction.reading)
  (clause, sentence) = try sentence_added_to(outline, anchor)
  phrase = Extent { from: sentence.to, to: sentence.to }
  Link {
    anchor,
    reference: Reference { clause, sentence, phrase, reading },
    reading,
    origin: :added,
  }
}

// Finds the clause and the sentence that something was added to by hand.
pub fn sentence_added_to(outline: Outline, anchor: Anchor) -> (Int, Extent)? {
  claim if result is some((clause, sentence)) {
    anchor.is_added and is_sentence_of(outline, anchor, clause, sentence)
  }

  claim (result is not none) == applies(outline, anchor)

  if not anchor.is_added { return none }

  for clause, it in outline.clauses {
    if it.label != anchor.label { continue }
    if sentence_in(outline, clause, anchor.sentence) is some(sentence) { return (clause, sentence) }
  }

  none
}

fn sentence_in(outline: Outline, clause: Int, words: Str) -> Extent? {
  sentences_of(outline, clause).first_where(extent => one_line(outline.quote(extent)) == words)
}

pub fn sentences_of(outline: Outline, clause: Int) -> List<Extent> {
  outline.paragraphs
    .filter(paragraph => paragraph.clause == clause)
    .flat_map(paragraph => sentences.split(outline.text, paragraph.extent).map(it => it.whole()))
}

pub fn anchor_of(outline: Outline, reference: Reference) -> Anchor {
  anchor_within(outline, reference.clause, reference.sentence, reference.phrase)
}

pub fn anchor_within(outline: Outline, clause: Int, sentence: Extent, phrase: Extent) -> Anchor {
  to = one_line(outline.quote(Extent { ..sentence, to: phrase.to })).size
  words = Words { from: to - one_line(outline.quote(phrase)).size, to }
  Anchor { ..anchor_at(outline, clause, sentence, no_place), words }
}

pub fn anchor_at(outline: Outline, clause: Int, sentence: Extent, place: Int) -> Anchor {
  Anchor {
    label: outline.clauses[clause].label,
    sentence: one_line(outline.quote(sentence)),
    place,
  }
}

// Returns an anchor for one more link that's added to this sentence by hand.
pub fn new_anchor(outline: Outline, draft: Draft, clause: Int, sentence: Extent) -> Anchor {
  draft.unused(Anchor { ..anchor_at(outline, clause, sentence, 0), is_added: true })
}

pub fn one_line(words: Str) -> Text { words.words().list().join(" ") }
