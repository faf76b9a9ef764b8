import ./puzzles
import ../model/document { Document }
import ../model/notation { literal }
import ../model/paint
import ../model/part { Part }
import ../model/samples { sample }

// `path` and `predicts_on_top` do just what these say, so they have to change together.
expect steps[..2] == [
  "Leave the number alone. Go up from the hidden element, and note each ancestor that’s sealed. If it’s a box in the flow, start from its nearest ancestor that’s positioned or sealed, and note that too. Do the same for whatever covers it.",
  "Find where the two paths part. Those two elements are the only ones being compared. If one path just ends, the longer one is on top.",
]

// The element and the ancestors that a reader notes, from the top of the page down.
fn path(document: Document, part: Part) -> List<Size> {
  var at = document.find(part) else panic("it's on the page")
  is_in_flow = document.nodes[at].style.level() is :in_flow
  var noted: List<Size> = [at]
  while at > 0 {
    at = document.parent(at)
    style = document.nodes[at].style
    is_start = noted.size == 1 and is_in_flow and style.position != :static
    if at == 0 or style.is_sealed() or is_start { noted.push(at) }
  }

  noted.reversed()
}

fn predicts_on_top(document: Document, upper: Part, lower: Part) -> Bool {
  (mine, theirs) = (path(document, upper), path(document, lower))
  for step in 0..min(mine.size, theirs.size) {
    if mine[step] != theirs[step] { return paint.goes_first(document, theirs[step], mine[step]) }
  }

  mine.size > theirs.size
}

test "the steps are right about a plain menu in a header that's only positioned" {
  document = literal("0.body 1.header.relative 2.menu 1.banner")
  expect paint.covers(document, :menu, :banner)
  expect predicts_on_top(document, :menu, :banner)
}

test "the steps are right about every pair of any page, puzzles included" (seed: u32) {
  for document in [sample(seed), puzzles.deal(seed).document] {
    for upper in document.parts() {
      for lower in document.parts() {
        expect predicts_on_top(document, upper, lower) == paint.covers(document, upper, lower)
      }
    }
  }
}
