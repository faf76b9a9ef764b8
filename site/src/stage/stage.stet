// The picture of a mock page, drawn in paint order. It tilts, to show its layers.
import ./art { Art }
import ./camera { picture_height, picture_width }
import ./glass
import ./labels { Labels }
import ./pin { Pin }
import ./pose { Pose }
import ./stack { Stack }
import ../model/document { Document }
import ../model/part { Part }

// `pair` is the two elements that are being compared, and `tilt` is a percentage.
pub view Stage(document: Document, pair: (Part, Part), edit tilt: Int) {
  live layout = stack.of(document)
  live goal = pose.at_rest(@layout, @tilt)
  var shown = @goal
  var drag_start: (F64, Int)? = none

  task glide {
    run while @shown != @goal

    var last_frame = await Window.next_frame()
    loop {
      if Window.matches_media("(prefers-reduced-motion: reduce)") { @shown = @goal }
      now = await Window.next_frame()
      @shown = @shown.toward(@goal, now - last_frame)
      last_frame = now
    }
  }

  fn drag_to(x: F64) {
    (start_x, start_tilt) = @drag_start else return
    @tilt = (F64(start_tilt) + (x - start_x) / 2.5).to_int_clamped(0, 100)
  }

  <div class="stage" style.--tilt={@shown.tilt}>
    <svg
      viewBox="0 0 {picture_width} {picture_height}"
      role="img"
      aria-label="A mock page. From the top down: {names_from_top(@layout)}."
      on.pointerdown={if event.button == 0 { @drag_start = (event.client_x, @tilt) }}
      on.pointermove={drag_to(event.client_x)}
      on.pointerup={@drag_start = none}
      on.pointercancel={@drag_start = none}
    >
      <Layers layout={@layout} shown={@shown}/>
      <Pin pair={pair} pose={@shown}/>
      <Labels stack={@layout} pair={pair} pose={@shown}/>
    </svg>
    <label class="tilt">
      <span>"Flat"</span>
      <input type="range" aria-label="Tilt" min="0" max="100" value={edit @tilt}/>
      <span>"Tilted"</span>
    </label>
  </div>
}

view Layers(layout: Stack, shown: Pose) {
  for layer in layout.layers {
    transform = shown.camera().transform(shown.height(layer.part))
    <g class="layer part-{layer.part.name}" data-part={layer.part.name}>
      for group in layout.groups if group.root == layer.part {
        <glass.Floor group={group} pose={shown}/>
      }
      <g transform={transform}>
        <rect class="sheet" width={Part.body.width} height={Part.body.height} rx="8"/>
        <Art part={layer.part}/>
      </g>
      for group in layout.groups.reversed() if group.top == layer.part {
        <glass.Walls group={group} pose={shown}/>
      }
    </g>
  }
}

fn names_from_top(layout: Stack) -> Text {
  layout.layers.reversed().map(layer => layer.part.name).join(", ")
}
