// How far the page is tilted and how high each layer floats, at one moment of an animation.
import ./camera { Camera }
import ./stack { Stack }
import ../model/part { Part }

pub data Pose { tilt: F64, zoom: F64, heights: Map<Part, F64> }

pub fn at_rest(stack: Stack, tilt_percent: Int, zoom: F64) -> Pose {
  Pose {
    tilt: F64(tilt_percent) / 100.0,
    zoom,
    heights: Map.of(stack.layers, layer => (layer.part, layer.height)),
  }
}

// A layer that has only just appeared rises from the body.
pub fn Pose.height(self, part: Part) -> F64 { @heights.get(part) else 0.0 }

pub fn Pose.camera(self) -> Camera {
  Camera { tilt: @tilt, zoom: @zoom, reach: @heights.values().max() else 0.0 }
}

// The pose some milliseconds later. It eases toward the goal, and arrives exactly.
pub fn Pose.toward(self, goal: Pose, elapsed: F64) -> Pose {
  share = 1.0 - (-elapsed / 140.0).exp()
  var next = Pose {
    tilt: approach(@tilt, goal.tilt, share, 0.002),
    zoom: goal.zoom,
    heights: Map(),
  }

  for part, height in goal.heights {
    next.heights[part] = approach(@height(part), height, share, 0.2)
  }

  next
}

fn approach(from: F64, to: F64, share: F64, near_enough: F64) -> F64 {
  if (to - from).abs() < near_enough { to } else { from + (to - from) * share }
}
