// A pin through the two elements that are being compared, at a spot where they overlap.
import ./pose { Pose }
import ../model/boxes { Area }
import ../model/part { Part }

pub view Pin(pair: (Part, Part), overlap: Area?, pose: Pose) {
  area = overlap else return
  (x, y) = (F64(area.left + area.width / 2), F64(area.top + area.height / 2))
  ends = [pair.0, pair.1].map(part => pose.camera().project(x, y, pose.height(part)))

  <g class="pin">
    <line x1={ends[0].x} y1={ends[0].y} x2={ends[1].x} y2={ends[1].y}/>
    for at, end in ends key at { <ellipse cx={end.x} cy={end.y} rx="5.5" ry="3"/> }
  </g>
}
