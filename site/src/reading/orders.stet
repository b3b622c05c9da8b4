// Finds the contract's orders of precedence.
import ./labels { Here }
import ./order_exceptions
import ./order_lists
import ./order_sentences
import ./outline { Outline }
import ./passages { Passage }
import ./sentences

pub fn read(outline: Outline) -> List<Passage> {
  var found = List<Passage>()
  for index, paragraph in outline.paragraphs {
    here = Here { outline, clause: paragraph.clause }
    for written in sentences.split(outline.text, paragraph.extent) {
      sentence = written.plain()
      stated = order_sentences.read(here, sentence)

      // What follows the opening words may be a statement of the order, and not a list. And words
      // that look back at a list may find one that's an order already.
      if order_lists.read(here, index, sentence) is some(list)
          and (list.items.size > 1 or stated.is_empty())
          and not found.any(it => it.whole.from == list.whole.from) {
        found.push(list)
      }

      found.append(stated)
    }
  }

  order_exceptions.applied(outline, found)
}
