// The elements that a mock page can have. Each keeps its box wherever it's moved in the tree, so
// that only the stacking changes.

pub data Area { left: Int, top: Int, width: Int, height: Int }

spec fn Area.has(self, x: Int, y: Int) -> Bool {
  @left <= x < @left + @width and @top <= y < @top + @height
}

pub fn Area.overlap(self, other: Area) -> Area? {
  // It's the points that are in both, and it's none if there aren't any.
  claim every x: Int {
    every y: Int {
      (result is some(both) and both.has(x, y)) == (@has(x, y) and other.has(x, y))
    }
  }

  claim if result is some(both) { both.has(both.left, both.top) }

  (left, top) = (max(@left, other.left), max(@top, other.top))
  right = min(@left + @width, other.left + other.width)
  bottom = min(@top + @height, other.top + other.height)
  if right <= left or bottom <= top { return none }
  Area { left, top, width: right - left, height: bottom - top }
}

// The smallest area that holds both.
pub fn Area.joined(self, other: Area) -> Area {
  (left, top) = (min(@left, other.left), min(@top, other.top))
  right = max(@left + @width, other.left + other.width)
  bottom = max(@top + @height, other.top + other.height)
  Area { left, top, width: right - left, height: bottom - top }
}

pub table Part | left: u16 | top: u16 | width: u16 | height: u16 {
  body         | 0         | 0        | 480        | 340
  header       | 0         | 0        | 480        | 48
  nav          | 176       | 9        | 292        | 30
  menu         | 244       | 42       | 132        | 172
  main         | 12        | 60       | 456        | 268
  banner       | 24        | 76       | 432        | 92
  sticker      | 338       | 86       | 72         | 72
  card         | 36        | 200      | 180        | 116
  glow         | 166       | 178      | 104        | 104
  tooltip      | 52        | 146      | 148        | 62
  chat         | 322       | 184      | 146        | 144
}

pub fn Part.selector(self) -> Text {
  if self == :body { "body" } else { ".{@name}" }
}

pub fn Part.area(self) -> Area {
  Area { left: @left, top: @top, width: @width, height: @height }
}

pub fn Part.overlap(self, other: Part) -> Area? { @area().overlap(other.area()) }

expect Part.menu.overlap(:banner) == Area { left: 244, top: 76, width: 132, height: 92 }
expect Part.menu.overlap(:card) is none
