// The picture of a mock page, drawn in paint order. It tilts, to show its layers.
import ./art { Art, PlainBox }
import ./camera
import ./glass
import ./labels { Labels }
import ./pin { Pin }
import ./pose { Pose }
import ./stack { Stack }
import ../model/boxes { page_area }
import ../model/document { Document }
import ../model/part { Part }
import ../ui/prose { hue }

// A pointer that wanders less than this many pixels is clicking, and not dragging.
const click_slack = 5.0

// Where a press began, and the tilt then. It picks `part` unless it turns into a drag.
data Press { x: F64, y: F64, tilt: Int, part: Part?, is_drag: Bool = false }

// `pair` is the two elements that are being compared, and `tilt` is a percentage.
pub view Stage(document: Document, pair: (Part, Part), edit tilt: Int, on.pick: Part) {
  live layout = stack.of(document)
  live are_boxes_plain = boxes.are_plain(document)
  live goal =
    pose.at_rest(@layout, @tilt, if @are_boxes_plain { labels.zoom_to_fit(@layout) } else { 1.0 })
  var shown = @goal
  var press: Press? = none

  // A layer or a label hears a press first, and leaves its element here for the picture's handler.
  var touched: Part? = none

  task glide {
    loop {
      await until @shown != @goal
      if Window.matches_media("(prefers-reduced-motion: reduce)") { @shown = @goal }

      var last_frame = await Window.next_frame()
      while @shown != @goal {
        now = await Window.next_frame()
        @shown = @shown.toward(@goal, now - last_frame)
        last_frame = now
      }
    }
  }

  fn grab(event: PointerEvent) {
    if event.button == 0 {
      @press = Press { x: event.client_x, y: event.client_y, tilt: @tilt, part: @touched }
    }

    @touched = none
  }

  fn drag_to(x: F64, y: F64) {
    start = @press else return
    if not start.is_drag and (x - start.x).hypot(y - start.y) < click_slack { return }
    @press = Press { ..start, is_drag: true }
    @tilt = (F64(start.tilt) + (x - start.x) / 2.5).to_int_clamped(0, 100)
  }

  fn let_go() {
    start = @press else return
    @press = none
    if not start.is_drag and start.part is some(part) { on.pick(part) }
  }

  <div class="stage" style.--tilt={@shown.tilt} style.--nesting={@layout.deepest_nesting()}>
    <svg
      viewBox={camera.view_box(@layout.layers.size)}
      role="img"
      aria-label="A mock page. From the top down: {names_from_top(@layout)}."
      on.pointerdown={grab(event)}
      on.pointermove={drag_to(event.client_x, event.client_y)}
      on.pointerup={let_go()}
      on.pointercancel={@press = none}
    >
      <Layers
        layout={@layout}
        are_boxes_plain={@are_boxes_plain}
        shown={@shown}
        on.touch={@touched = value}
      />
      <Pin pair={pair} overlap={boxes.overlap(document, pair.0, pair.1)} pose={@shown}/>
      <Labels stack={@layout} pair={pair} pose={@shown} on.touch={@touched = value}/>
    </svg>
    <label class="tilt">
      <span>"Flat"</span>
      <input type="range" aria-label="Tilt" min="0" max="100" value={edit @tilt}/>
      <span>"Tilted"</span>
    </label>
  </div>
}

view Layers(layout: Stack, are_boxes_plain: Bool, shown: Pose, on.touch: Part) {
  for layer in layout.layers {
    transform = shown.camera().transform(shown.height(layer.part))
    <g
      class="layer part-{layer.part.name()}"
      style.--hue={hue(layer.part)}
      data-part={layer.part.name()}
    >
      for group in layout.groups if group.root == layer.part {
        <glass.Floor group={group} pose={shown}/>
      }
      <g transform={transform} on.pointerdown={on.touch(layer.part)}>
        <rect class="sheet" width={page_area.width} height={page_area.height} rx="8"/>
        if are_boxes_plain and layer.part != :body {
          <PlainBox part={layer.part} area={layer.area}/>
        } else {
          <Art part={layer.part}/>
        }
      </g>
      for group in layout.groups.reversed() if group.top == layer.part {
        <glass.Walls group={group} pose={shown}/>
      }
    </g>
  }
}

fn names_from_top(layout: Stack) -> Text {
  layout.layers.reversed().map(layer => layer.part.selector().replace(".", "")).join(", ")
}
