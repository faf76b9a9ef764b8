// Where each element's box lies. It stays there however the element is styled or moved in the tree,
// so that only the stacking changes.
import ./document { Document }
import ./part { Area, Part }

// Whether all the names are the shop's. Otherwise every box is a plain one.
pub fn is_shop(document: Document) -> Bool { document.nodes.all(node => node.part is not :own(_)) }

pub fn area(document: Document, part: Part) -> Area {
  if part.spot() is some(spot) and (part == :body or is_shop(document)) { return spot }

  // Plain boxes are fanned out like cards, in the order of their names.
  earlier =
    document.nodes.count(node => node.part != :body and sort_key(node.part) < sort_key(part))
  shift = 140 * (earlier + 1) / document.nodes.size
  Area { left: 10 + shift, top: 5 + shift, width: 320, height: 190 }
}

// This puts .n9 before .n10.
fn sort_key(part: Part) -> (Size, Text) { (part.selector().size, part.selector()) }

pub fn overlap(document: Document, a: Part, b: Part) -> Area? {
  // Plain boxes all overlap each other.
  claim is_shop(document) or result is not none

  area(document, a).overlap(area(document, b))
}
