// A mock page before it's painted. It's only outlines, so that it can't give an answer away.
import ./camera { Camera, picture_height, picture_width }
import ../model/boxes { Area }
import ../model/document { Document }
import ../model/part { Part }

pub view Blueprint(document: Document, pair: (Part, Part)) {
  <div class="blueprint stage">
    <svg
      viewBox="0 0 {picture_width} {picture_height}"
      role="img"
      aria-label="An unpainted page, where {pair.0.name()} and {pair.1.name()} overlap"
    >
      <g transform={Camera { tilt: 0.0, reach: 0.0 }.transform(0.0)}>
        for part in document.parts() key part.name() {
          <Box area={boxes.area(document, part)} class="bystander"/>
        }
        for part in [pair.0, pair.1] key part.name() {
          <Box area={boxes.area(document, part)} class="contender part-{part.name()}"/>
        }
        if boxes.overlap(document, pair.0, pair.1) is some(area) {
          <Box area={area} class="overlap"/>
          <text class="mark" x={area.left + area.width / 2} y={area.top + area.height / 2}>
            "?"
          </text>
        }
        <Tag document={document} part={pair.0} other={pair.1}/>
        <Tag document={document} part={pair.1} other={pair.0}/>
      </g>
    </svg>
    <p>"It’s painted once you’ve made your prediction."</p>
  </div>
}

view Box(area: Area, ...rect) {
  <rect x={area.left} y={area.top} width={area.width} height={area.height} rx="6" .../>
}

// The name goes in the first corner that the other element leaves clear.
view Tag(document: Document, part: Part, other: Part) {
  spots = tag_spots(part, boxes.area(document, part))
  spot = spots.first_where(area => area.overlap(boxes.area(document, other)) is none) else spots[0]

  <text class="tag part-{part.name()}" x={spot.left + 6} y={spot.top + 15}>{part.selector()}</text>
}

fn tag_spots(part: Part, box: Area) -> [Area; 3] {
  Area { left, top, width, height } = box
  first = Area { left, top, width: 8 * part.selector().size + 8, height: 21 }
  [
    first,
    Area { ..first, left: left + width - first.width },
    Area { ..first, top: top + height - first.height },
  ]
}
