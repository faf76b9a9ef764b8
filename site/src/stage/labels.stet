// The names beside a tilted page. Each is level with its layer, and a bracket joins a group's.
import ./camera { picture_width }
import ./pose { Pose }
import ./stack { Layer, Stack }
import ../model/boxes { page_area }
import ../model/part { Part }
import ../ui/prose { hue }

const full_gutter = 462.0
const max_indent = 7.0

// The brackets share this much room, however deep they go.
const bracket_room = 70.0

// The page shrinks as far as this, to let its longest label have a font of this size.
const min_zoom = 0.33
const easy_font = 15.0

// A letter's width in ems, which is generous enough for the fonts in labels.css.
const letter_width = 0.62

pub view Labels(stack: Stack, pair: (Part, Part), pose: Pose, on.touch: Part) {
  (gutter, indent) = (full_gutter * pose.zoom, indent_for(stack))

  <g class="labels" class.faded={pose.tilt <= 0.6}>
    for group in stack.groups {
      x = gutter + indent * F64(group.nesting - 1)
      (top, bottom) = (level_of(group.top, pose) - 8.0, level_of(group.root, pose) + 8.0)
      <path
        class="bracket"
        stroke-width={min(2.0, indent / 3.0)}
        d="M{x + 5.0} {top}h-5V{bottom}h5"
      />
    }
    for layer in stack.layers {
      corner = pose.camera().corners(page_area, pose.height(layer.part))[2]
      x = gutter + indent * F64(layer.nesting) + 7.0
      <g
        class="label part-{layer.part.name()}"
        style.--hue={hue(layer.part)}
        class.own={layer.part is :own(_)}
        class.compared={layer.part == pair.0 or layer.part == pair.1}
        on.pointerdown={on.touch(layer.part)}
      >
        <line x1={min(corner.x, x)} y1={corner.y} x2={x} y2={corner.y}/>
        <circle cx={x} cy={corner.y} r="4.5"/>
        <text x={x + 9.0} y={corner.y} style.--largest={largest_font(layer, x + 9.0)}>
          "{layer.part.selector()} "
          <tspan class.sealed={layer.is_sealed} class.long={is_long(layer)}>{layer.level}</tspan>
        </text>
      </g>
    }
  </g>
}

fn level_of(part: Part, pose: Pose) -> F64 {
  pose.camera().corners(page_area, pose.height(part))[2].y
}

// A long number is set smaller than its name.
fn is_long(layer: Layer) -> Bool { layer.level.size > 6 }

// The largest font in which a label that starts at `left` ends inside the picture.
fn largest_font(layer: Layer, left: F64) -> F64 { (picture_width - left) / width_in_ems(layer) }

fn width_in_ems(layer: Layer) -> F64 {
  digits = F64(layer.level.size) * if is_long(layer) { 0.78 } else { 1.0 }
  letter_width * (F64(layer.part.selector().size + 1) + digits)
}

fn indent_for(stack: Stack) -> F64 {
  min(max_indent, bracket_room / F64(max(stack.deepest_nesting(), 1)))
}

pub fn zoom_to_fit(stack: Stack) -> F64 {
  var widest = 0.0
  for layer in stack.layers {
    widest =
      max(widest, indent_for(stack) * F64(layer.nesting) + 16.0 + easy_font * width_in_ems(layer))
  }

  ((picture_width - widest) / full_gutter).clamp(min_zoom, 1.0)
}
