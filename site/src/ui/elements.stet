// A document's tree, where an element can be dragged to another parent.
import icons { Icon }
import extra/tree_view
import extra/tree_view/movable
import extra/viewers/trees
import ./prose { Name }
import ../model/document { Change, Document }
import ../model/part { Part }
import ../model/style { Style }

pub view Elements(document: Document, selected: Part, on.select: Part, on.change: Change) {
  // The tree scrolls the window to any selection that it's given. So it's only told of one that was
  // made in it, for as long as it has the focus, and the row's own class does the highlighting.
  var chosen_here: Text? = none

  live outline = trees.from_items([item_for(document, 0)])
  live tree = tree_view.tree(
    @outline,
    selected: @chosen_here,
    selects_branches: true,
    on.select: choose(value),
  )

  fn choose(id: Str) {
    @chosen_here = id
    on.select(Part.from_name(id) else return)
  }

  <div class="elements" on.focusout={@chosen_here = none}>
    <movable.Movable
      tree={@tree}
      label="Elements"
      into_leaves
      on.move={if change_for(value) is some(change) { on.change(change) }}
    >
      view text(row) {
        part = Part.from_name(row.id) else return
        <Element
          part={part}
          style={document.style_of(part) else Style {}}
          is_selected={part == selected}
        />
      }
    </movable.Movable>
  </div>
}

view Element(part: Part, style: Style, is_selected: Bool) {
  <span class="element" class.selected={is_selected} data-part={part.name}>
    <Name part={part}/>
    if style.is_sealed() {
      <span class="seal" role="img" aria-label="sealed"><Icon name={icons.lock}/></span>
    }
    <small>" {summary(style)}"</small>
  </span>
}

fn summary(style: Style) -> Text {
  var words = List<Text>()
  if style.position != :static { words.push(style.position.name) }
  if style.z_index is some(z_index) { words.push("z {z_index}") }
  (words + style.effects.map(effect => "{effect.property}")).join(" · ")
}

fn item_for(document: Document, at: Size) -> trees.Item {
  var children = List<trees.Item>()
  for later in at + 1..document.nodes.size {
    if document.parent(later) == at { children.push(item_for(document, later)) }
  }

  name = document.nodes[at].part.name
  trees.Item { id: name, label: name, children, starts_open: true }
}

// Nothing can be beside the body, so an element that's dropped there goes last inside it.
fn change_for(move: movable.Move) -> Change? {
  part = try Part.from_name(move.id)
  parent = move.parent else return :move(part, :body, none)
  :move(part, try Part.from_name(parent), Part.from_name(move.before else ""))
}
