import ../model/document { Document }
import ../model/paint
import ../model/part { Part }

// Which of the pair is on top, in this document?
pub data Question { document: Document, pair: (Part, Part) }

pub fn Question.answer(self) -> Part {
  if paint.covers(@document, @pair.0, @pair.1) { @pair.0 } else { @pair.1 }
}
