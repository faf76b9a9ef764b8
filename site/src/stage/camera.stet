// Where a point of the mock page lands in the picture, as the page swings round and lies back.
import ../model/boxes { Area, page_area }

pub const picture_width = 640.0
pub const picture_height = 480.0

// How high the top layer can float in a picture of that height.
const usual_reach = 280.0

// A page with many layers gets a taller picture.
pub fn max_reach(layers: Int) -> F64 { max(usual_reach, 24.0 * F64(layers - 1)) }

// It grows at the top and the bottom alike, so the page stays in the middle.
pub fn view_box(layers: Int) -> Text {
  extra = max_reach(layers) - usual_reach
  "0 {0.0 - extra / 2.0} {picture_width} {picture_height + extra}"
}

pub data Point { x: F64, y: F64 }

// `tilt` runs from 0, facing the reader, to 1. `reach` is the height of the top layer. A `zoom`
// below 1 shrinks the tilted page toward the left.
pub data Camera { tilt: F64, reach: F64, zoom: F64 = 1.0 }

// `height` is how far the point's layer floats above the body, in the picture's units.
pub fn Camera.project(self, x: F64, y: F64, height: F64) -> Point {
  across = x - F64(page_area.width) / 2.0
  down = y - F64(page_area.height) / 2.0
  turn = @blend(0.0, -0.5)
  scale = @blend(1.25, 0.71 * @zoom)
  squash = @blend(1.0, 0.4)
  Point {
    x: @blend(picture_width / 2.0, 240.0 * @zoom)
      + scale * (across * turn.cos() - down * turn.sin()),
    y: picture_height / 2.0
      + scale * squash * (across * turn.sin() + down * turn.cos())
      - @tilt * (height - @reach / 2.0),
  }
}

// The SVG transform that draws a layer where `project` puts it.
pub fn Camera.transform(self, height: F64) -> Text {
  origin = @project(0.0, 0.0, height)
  right = @project(1.0, 0.0, height)
  down = @project(0.0, 1.0, height)
  terms = [
    right.x - origin.x,
    right.y - origin.y,
    down.x - origin.x,
    down.y - origin.y,
    origin.x,
    origin.y,
  ]
  "matrix({terms.map(term => term.to_fixed(4)).join(" ")})"
}

// Clockwise from the top left.
pub fn Camera.corners(self, area: Area, height: F64) -> [Point; 4] {
  (left, right) = (F64(area.left), F64(area.left + area.width))
  (top, bottom) = (F64(area.top), F64(area.top + area.height))
  [
    @project(left, top, height),
    @project(right, top, height),
    @project(right, bottom, height),
    @project(left, bottom, height),
  ]
}

fn Camera.blend(self, flat: F64, tilted: F64) -> F64 { flat + (tilted - flat) * @tilt }

// For a polygon's `points`.
pub fn outline(points: [Point]) -> Text {
  points.map(point => "{point.x.to_fixed(1)},{point.y.to_fixed(1)}").join(" ")
}

test "a page that faces the reader hides its heights" {
  camera = Camera { tilt: 0.0, reach: 200.0 }
  expect outline(camera.corners(page_area, 150.0)) == "20.0,27.5 620.0,27.5 620.0,452.5 20.0,452.5"
}

test "on a tilted page, a higher layer is straight above a lower one" {
  camera = Camera { tilt: 1.0, reach: 200.0 }
  (low, high) = (camera.project(9.0, 70.0, 0.0), camera.project(9.0, 70.0, 50.0))
  expect high.x == low.x and (low.y - high.y).round() == 50.0
}
