// The page's first edition saved a correction as "the second reference in this sentence". The
// reader now divides some sentences differently, so those corrections are tied to their words here.
import ../reading/outline { Outline }
import ../reading/parser
import ../reading/reader
import ../reading/references { Reference }
import ./corrections { Anchor, Draft }
import ./links

pub fn upgraded(saved: Draft) -> Draft {
  if saved.corrections.all(it => it.anchor.is_added or it.anchor.words is not none) { return saved }

  outline = parser.parse(saved.text)
  (earlier, found) = (reader.read(outline, is_first_edition: true), reader.read(outline))
  var draft = copy saved, place = 0
  for index, reference in earlier {
    place = if index > 0 and earlier[index - 1].sentence == reference.sentence {
      place + 1
    } else {
      0
    }

    counted = links.anchor_at(outline, reference.clause, reference.sentence, place)
    reading = saved.reading_at(counted) else continue
    draft.forget(counted)
    draft.correct(anchor_now(outline, draft, found, reference), reading)
  }

  draft
}

// A correction is left stranded if its words are now part of a longer reference, since it would
// hide the rest. If they're no longer read as a reference at all, it becomes an added link.
fn anchor_now(outline: Outline, draft: Draft, found: [Reference], earlier: Reference) -> Anchor {
  if found.first_where(it => earlier.phrase.covers(it.phrase)) is some(same) {
    return links.anchor_of(outline, same)
  }

  if found.any(it => it.phrase.covers(earlier.phrase)) { return links.anchor_of(outline, earlier) }
  links.new_anchor(outline, draft, earlier.clause, earlier.sentence)
}
