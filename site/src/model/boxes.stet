// Which boxes a page gets, and where each one lies. It stays there however its element is styled or
// moved in the tree, so that only the stacking changes.
import ./document { Document }
import ./part { Part, shop_parts }

// Only a page's names decide this, since nothing else tells whose page it is. With any name of a
// reader's own, its boxes are all plain. Otherwise they have the shop's pictures and spots.
pub type Scene = whole_shop | part_of_shop | plain

pub fn scene(document: Document) -> Scene {
  if are_plain(document) { return :plain }

  // No name comes twice, so a page with as many as the shop has them all.
  if document.nodes.size == shop_parts.size { :whole_shop } else { :part_of_shop }
}

pub fn are_plain(document: Document) -> Bool { document.nodes.any(node => node.part is :own(_)) }

pub fn has_more_than_the_shop(document: Document) -> Bool { document.nodes.size > shop_parts.size }

pub const page_area = Area { left: 0, top: 0, width: 480, height: 340 }

pub table shop_spot(part: Part) -> Area? {
  :body    => page_area
  :header  => Area { left: 0, top: 0, width: 480, height: 48 }
  :nav     => Area { left: 176, top: 9, width: 292, height: 30 }
  :menu    => Area { left: 244, top: 42, width: 132, height: 172 }
  :main    => Area { left: 12, top: 60, width: 456, height: 268 }
  :banner  => Area { left: 24, top: 76, width: 432, height: 92 }
  :sticker => Area { left: 338, top: 86, width: 72, height: 72 }
  :card    => Area { left: 36, top: 200, width: 180, height: 116 }
  :glow    => Area { left: 166, top: 178, width: 104, height: 104 }
  :tooltip => Area { left: 52, top: 146, width: 148, height: 62 }
  :chat    => Area { left: 322, top: 184, width: 146, height: 144 }
  :own(_)  => none
}

pub fn area(document: Document, part: Part) -> Area {
  if shop_spot(part) is some(spot) and (part == :body or not are_plain(document)) { return spot }

  // Plain boxes are fanned out like cards, in the order of their names.
  earlier =
    document.nodes.count(node => node.part != :body and sort_key(node.part) < sort_key(part))
  shift = 140 * (earlier + 1) / document.nodes.size
  Area { left: 10 + shift, top: 5 + shift, width: 320, height: 190 }
}

// This puts .n9 before .n10.
fn sort_key(part: Part) -> (Size, Text) { (part.selector().size, part.selector()) }

pub fn overlap(document: Document, a: Part, b: Part) -> Area? {
  // Plain boxes all overlap each other.
  claim if are_plain(document) { result is not none }

  area(document, a).overlap(area(document, b))
}

pub data Area { left: Int, top: Int, width: Int, height: Int }

spec fn Area.has(self, x: Int, y: Int) -> Bool {
  @left <= x < @left + @width and @top <= y < @top + @height
}

pub fn Area.overlap(self, other: Area) -> Area? {
  // It's the points that are in both, and it's none if there aren't any.
  claim every x: Int {
    every y: Int {
      (result is some(both) and both.has(x, y)) == (@has(x, y) and other.has(x, y))
    }
  }

  claim if result is some(both) { both.has(both.left, both.top) }

  (left, top) = (max(@left, other.left), max(@top, other.top))
  right = min(@left + @width, other.left + other.width)
  bottom = min(@top + @height, other.top + other.height)
  if right <= left or bottom <= top { return none }
  Area { left, top, width: right - left, height: bottom - top }
}

// The smallest area that holds both.
pub fn Area.joined(self, other: Area) -> Area {
  (left, top) = (min(@left, other.left), min(@top, other.top))
  right = max(@left + @width, other.left + other.width)
  bottom = max(@top + @height, other.top + other.height)
  Area { left, top, width: right - left, height: bottom - top }
}
