// Finds the contract's orders of precedence.
import ./labels { Here }
import ./order_lists
import ./outline { Outline }
import ./passages { Passage }
import ./sentences

pub fn read(outline: Outline) -> List<Passage> {
  var found = List<Passage>()
  for index, paragraph in outline.paragraphs {
    here = Here { outline, clause: paragraph.clause }
    for sentence in sentences.split(outline.text, paragraph.extent) {
      if order_lists.read(here, index, sentence.plain()) is some(list) { found.push(list) }
    }
  }

  found
}
