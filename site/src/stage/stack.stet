// The paint order, laid out as floating layers and the sealed groups round them.
import ./camera { max_reach }
import ../model/boxes { Area }
import ../model/document { Document }
import ../model/paint
import ../model/part { Part }
import ../words/explain

// The least step leaves room for a label.
const min_step = 19.0
const max_step = 46.0

// Each wall between two layers parts them by this many more steps, so a group reads as one thing.
// A crowded page makes do with less.
const max_wall_steps = 0.7

// `nesting` counts the groups that the layer is in, and that includes its own.
pub data Layer {
  key part: Part,
  area: Area,
  level: Text,
  is_sealed: Bool,
  height: F64,
  nesting: Size,
}

// A sealed element that has something inside it. `top` is its highest member.
pub data Group { key root: Part, top: Part, area: Area, nesting: Size }

// The layers go from the bottom up, and so do the groups, by their roots.
pub data Stack { layers: List<Layer>, groups: List<Group> }

pub fn Stack.deepest_nesting(self) -> Size { @groups.map(group => group.nesting).max() else 0 }

pub fn of(document: Document) -> Stack {
  // The layers are the paint order.
  claim result.layers.size == document.nodes.size
  claim every place, layer in result.layers {
    layer.part == document.nodes[paint.order(document)[place]].part
  }

  order = paint.order(document)
  areas = document.parts().map(part => boxes.area(document, part))
  roots = order.filter(at => is_group(document, at))
  reach = max_reach(order.size)
  spare_steps = reach / min_step - F64(order.size - 1)
  wall_steps = min(max_wall_steps, spare_steps / F64(max(2 * roots.size, 1)))
  var stack = Stack { layers: [], groups: [] }, steps = 0.0
  for place, at in order {
    if place > 0 {
      walls = roots.count(
        root => document.is_within(at, root) != document.is_within(order[place - 1], root)
      )
      steps += 1.0 + wall_steps * F64(walls)
    }

    node = document.nodes[at]
    nesting = roots.count(root => document.is_within(at, root))
    stack.layers.push(Layer {
      part: node.part,
      area: areas[at],
      level: explain.level(node),
      is_sealed: node.style.is_sealed(),
      height: steps,
      nesting,
    })

    if roots.has(at) {
      members = order.filter(other => document.is_within(other, at))
      stack.groups.push(Group {
        root: node.part,
        top: document.nodes[members[members.size - 1]].part,
        area: area_round(members.map(member => areas[member])),
        nesting,
      })
    }
  }

  step = min(max_step, reach / max(steps, 1.0))
  for edit layer in stack.layers { layer.height *= step }
  stack
}

fn is_group(document: Document, at: Size) -> Bool {
  has_children = document.nodes.get(at + 1) is some(next) and next.depth > document.nodes[at].depth
  has_children and document.nodes[at].style.is_sealed()
}

fn area_round(members: [Area]) -> Area {
  margin = 6
  var area = members[0]
  for member in members { area = area.joined(member) }
  Area {
    left: area.left - margin,
    top: area.top - margin,
    width: area.width + 2 * margin,
    height: area.height + 2 * margin,
  }
}
