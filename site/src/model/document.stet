// A mock page's tree. It's kept as a list in document order, like the lines of indented HTML, so
// an element's index is its place in the document.
import ./changes
import ./part { Part }
import ./style { Effect, Position, Style, ZIndex }

part document_proofs

// That doesn't count the body.
pub const max_elements = 24

pub data Node { depth: u8, part: Part, style: Style = Style {} }

// `raise` sets `position: relative` and a z-index together.
pub type Change =
  | set_position(part: Part, position: Position)
  | set_z_index(part: Part, z_index: ZIndex?)
  | set_effect(part: Part, effect: Effect, is_on: Bool)
  | raise(part: Part, z_index: ZIndex)
  | move(part: Part, parent: Part, before: Part?)

// The element that's changed.
pub fn Change.part(self) -> Part {
  match self {
    :set_position(part, _) | :set_z_index(part, _) | :set_effect(part, _, _) => part
    :raise(part, _) | :move(part, _, _) => part
  }
}

pub type Document { pub readonly nodes: List<Node> }
  claim is_tree(@nodes)
  claim @nodes.size <= max_elements + 1 and every at, node in @nodes { node.depth <= at }

// There's one root, which is the unstyled body. No line skips a level, and no element comes twice.
fn is_tree(nodes: [Node]) -> Bool {
  0 < nodes.size <= max_elements + 1
    and nodes[0] == Node { depth: 0, part: :body }
    and (every at in 1..nodes.size { 1 <= nodes[at].depth <= Int(nodes[at - 1].depth) + 1 })
    and every later in 0..nodes.size {
      every earlier in 0..later { nodes[earlier].part != nodes[later].part }
    }
}

pub fn Document.of(take nodes: List<Node>) -> Document? {
  claim if is_tree(old nodes) { result?.nodes == old nodes } else { result is none }
  claim never panics

  if not is_tree(nodes) { return none }
  Document { nodes }
}

pub fn Document.parts(self) -> List<Part> { @nodes.map(node => node.part) }

pub fn Document.find(self, part: Part) -> Size? {
  claim if result is some(at) { at < @nodes.size and @nodes[at].part == part }
  claim every at, node in @nodes { (node.part == part) == (result == at) }

  @nodes.find_where(node => node.part == part)
}

pub fn Document.style_of(self, part: Part) -> Style? { @nodes[try @find(part)].style }

pub fn Document.parent(self, at: Size) -> Size {
  require 0 < at < @nodes.size
  claim result < at and @nodes[result].depth + 1 == @nodes[at].depth
  claim every between in result + 1..at { @nodes[between].depth >= @nodes[at].depth }
  claim never panics

  @nodes[..at].find_last_where(node => node.depth < @nodes[at].depth)
    else panic("the body holds every element")
}

// Whether the element at `at` is `ancestor`, or anywhere inside it.
pub fn Document.is_within(self, at: Size, ancestor: Size) -> Bool {
  require at < @nodes.size
  decreases at

  // It's just what the indentation shows.
  claim result
    == (ancestor <= at
      and every line in ancestor + 1..=at { @nodes[line].depth > @nodes[ancestor].depth })

  at == ancestor or (at > 0 and @is_within(@parent(at), ancestor))
}

// The indexes of some elements and of all their ancestors, in document order.
pub fn Document.lineage(self, parts: [Part]) -> List<Size> {
  claim every at: Size {
    result.has(at)
      == (at < @nodes.size
        and any part in parts { @find(part) is some(end) and @is_within(end, at) })
  }

  ends = parts.filter_map(part => @find(part))
  List.filled_by(@nodes.size, at => Size(at)).filter(at => ends.any(end => @is_within(end, at)))
}

// The document with one change made. It's none if the change names an element that isn't there,
// changes the body, or would put an element inside itself.
pub fn Document.after(self, change: Change) -> Document? {
  claim (result is not none) == changes.can_make(self, change)
  claim if result is some(changed) { changes.restyles_as_named(self, change, changed) }
  claim if result is some(changed) { changes.reparents_as_named(self, change, changed) }
  claim if result is some(changed) { changes.reorders_as_named(self, change, changed) }
  claim never panics
  claim terminates

  at = try @find(change.part())
  if at == 0 { return none }

  var nodes = copy @nodes
  match change {
    :set_position(_, position) => nodes[at].style.position = position
    :set_z_index(_, z_index) => nodes[at].style.z_index = z_index
    :set_effect(_, effect, is_on) => nodes[at].style.set_effect(effect, is_on)
    :raise(_, z_index) => {
      nodes[at].style.position = :relative
      nodes[at].style.z_index = z_index
    }
    :move(_, parent, before) => nodes = try @moved(at, try @find(parent), before)
  }

  proof {
    if change is :move(_, parent, before) {
      splice = splice_for(self, at, @find(parent) else 0, before)
      splicing_makes_a_tree(self, splice, nodes)
      if Document.of(nodes) is some(changed) { move_is_as_named(self, change, splice, changed) }
    } else {
      prove is_tree(nodes)
      if Document.of(nodes) is some(changed) { restyling_is_as_named(self, change, at, changed) }
    }
  }

  Document.of(nodes)
}

// The index after an element's last descendant.
fn Document.end_of(self, at: Size) -> Size {
  require at < @nodes.size
  claim at < result <= @nodes.size
  claim every line in at + 1..result { @nodes[line].depth > @nodes[at].depth }
  claim result == @nodes.size or @nodes[result].depth <= @nodes[at].depth
  claim every other in 0..@nodes.size { @is_within(other, at) == (at <= other < result) }
  claim never panics
  claim terminates

  var end = at + 1
  while end < @nodes.size and @nodes[end].depth > @nodes[at].depth { end += 1 }
  end
}

// The element goes into `parent` with all that it holds, just ahead of `before` or else last.
fn Document.moved(self, start: Size, parent: Size, before: Part?) -> List<Node>? {
  require 0 < start < @nodes.size, parent < @nodes.size
  claim (result is none)
    == (@is_within(parent, start)
      or (before is some(sibling) and changes.parent_of(self, sibling) != @nodes[parent].part))
  claim if result is some(nodes) { splice_for(self, start, parent, before).gives(self, nodes) }
  claim never panics
  claim terminates

  end = @end_of(start)
  if start <= parent < end { return none }

  var gap = @end_of(parent)
  if before is some(sibling) {
    gap = try @find(sibling)
    if gap == 0 or @parent(gap) != parent { return none }
  }

  shift = Int(@nodes[parent].depth) + 1 - @nodes[start].depth
  branch = @nodes[start..end].map(node => Node { ..node, depth: u8(node.depth + shift) })
  if gap <= start {
    @nodes[..gap] + branch + @nodes[gap..start] + @nodes[end..]
  } else {
    @nodes[..start] + @nodes[end..gap] + branch + @nodes[gap..]
  }
}
