// A document's tree, where an element can be dragged to another parent.
import icons { Icon }
import extra/tree_view
import extra/tree_view/movable
import extra/viewers/trees
import ./prose { Name }
import ../model/document { Change, Document }
import ../model/part { Part }
import ../model/style { Style }

pub view Elements(document: Document, selected: Part, on.select: Part, on.change: Change) {
  // The tree scrolls the window to any selection that it's given. So it's only told of one that was
  // made in it, for as long as it has the focus, and the row's own class does the highlighting.
  var chosen_here: Text? = none

  live outline = trees.from_items([item_for(document, 0)])
  live tree = tree_view.tree(
    @outline,
    selected: @chosen_here,
    selects_branches: true,
    on.select: choose(value),
  )

  fn choose(id: Str) {
    @chosen_here = id
    on.select(part_for(id))
  }

  <div
    class="elements"
    style.--deepest={document.nodes.map(node => node.depth).max()}
    on.focusout={@chosen_here = none}
  >
    <movable.Movable
      tree={@tree}
      label="Elements"
      into_leaves
      on.move={on.change(change_for(document, value))}
    >
      view text(row) {
        part = Part.from_name(row.id) else return
        <Element
          part={part}
          style={document.style_of(part) else Style {}}
          is_selected={part == selected}
        />
      }
    </movable.Movable>
  </div>
}

view Element(part: Part, style: Style, is_selected: Bool) {
  <span class="element" class.selected={is_selected} data-part={part.name()}>
    <Name part={part}/>
    if style.is_sealed() {
      <span class="seal" role="img" aria-label="sealed"><Icon name={icons.lock}/></span>
    }
    <small>" {summary(style)}"</small>
  </span>
}

fn summary(style: Style) -> Text {
  var words = List<Text>()
  if style.position != :static { words.push(style.position.name) }
  if style.z_index is some(z_index) { words.push("z {z_index}") }
  (words + style.effects.map(applied => "{applied.effect.property}")).join(" · ")
}

fn item_for(document: Document, at: Size) -> trees.Item {
  var children = List<trees.Item>()
  for later in at + 1..document.nodes.size {
    if document.parent(later) == at { children.push(item_for(document, later)) }
  }

  part = document.nodes[at].part
  label = part.selector().trim_prefix(".").trim_prefix("#")
  trees.Item { id: part.name(), label, children, starts_open: true }
}

// Nothing can be beside the body. So an element that's dropped above it goes first inside it, and
// one that's dropped below it goes last.
fn change_for(document: Document, move: movable.Move) -> Change {
  (part, before) = (part_for(move.id), move.before.map(id => part_for(id)))
  if move.parent is some(parent) { return :move(part, part_for(parent), before) }
  :move(part, :body, if before is none { none } else { document.nodes[1].part })
}

fn part_for(id: Str) -> Part {
  Part.from_name(id) else panic("a row's id is its element's name")
}
