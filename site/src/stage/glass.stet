// A sealed group, drawn as a glass case. Its floor goes under its members and its walls over them.
import ./camera { Point, outline }
import ./pose { Pose }
import ./stack { Group }

pub view Floor(group: Group, pose: Pose) {
  (low, high) = ends(group, pose)

  <g class="glass">
    <polygon class="floor" points={outline(low)}/>
    <polyline points={outline([low[1], high[1]])}/>
  </g>
}

pub view Walls(group: Group, pose: Pose) {
  (low, high) = ends(group, pose)

  <g class="glass" data-group={group.root.name()}>
    <polygon points={outline([low[0], low[3], high[3], high[0]])}/>
    <polygon points={outline([low[3], low[2], high[2], high[3]])}/>
    <polygon class="lid" points={outline(high)}/>
  </g>
}

// The corners of the floor and of the lid. An inner case fits more snugly than an outer one.
fn ends(group: Group, pose: Pose) -> ([Point; 4], [Point; 4]) {
  clearance = 9.0 / F64(group.nesting)
  camera = pose.camera()
  (
    camera.corners(group.area, pose.height(group.root) - clearance),
    camera.corners(group.area, pose.height(group.top) + clearance),
  )
}
