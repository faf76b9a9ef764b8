// Which boxes a change may move on a real page. In the model, each keeps its spot.
//
// The warning's rule has two parts. A change that moves an element, or gives it another way of
// being placed, names that element alone. Any other change names each element that gets a new
// anchor or loses a shift, such as a `translate`.
import ./changes { holds, parent_of, precedes }
import ./document { Change, Document }
import ./part { Part }
import ./style { Applied, Effect, Position, Style }

// The elements to warn of, where `after` is `before` with the change made.
pub fn warned_of(before: Document, change: Change, after: Document) -> List<Part> {
  proved require before.after(change) == after
  claim are_warned_of(before, change, after, result)

  // A reader who isn't warned finds every box in its old parent, and placed as it was.
  claim if result.is_empty() {
    every part: Part {
      parent_of(after, part) == parent_of(before, part)
        and keeps_its_scheme(before, after, part)
        and keeps_its_anchor(before, after, part)
    }
  }

  // No box is shifted, turned or resized without being named.
  claim every part: Part { result.has(part) or keeps_its_shifts(before, after, part) }

  is_moved_or_repositioned = match change {
    :move(..) => true
    :set_position(part, position) =>
      before.style_of(part) is some(style) and not are_placed_alike(style.position, position)
    :raise(part, _) =>
      before.style_of(part) is some(style) and not are_placed_alike(style.position, :relative)
    else => false
  }

  prove is_moved_or_repositioned
    == (change is :move(..) or not keeps_its_scheme(before, after, change.part()))
  if is_moved_or_repositioned {
    [change.part()]
  } else {
    with_new_anchor_or_lost_shift(before, change, after)
  }
}

fn with_new_anchor_or_lost_shift(before: Document, change: Change, after: Document) -> List<Part> {
  proved require every part: Part { (before.find(part) is none) == (after.find(part) is none) }
  claim every part: Part {
    result.has(part)
      == (not keeps_its_anchor(before, after, part) or loses_a_shift(before, change, part))
  }

  claim is_in_order(before, result)

  var parts = List<Part>()
  for at, node in before.nodes {
    invariant every part: Part {
      parts.has(part)
        == (before.find(part) is some(seen)
          and seen < at
          and (not keeps_its_anchor(before, after, part) or loses_a_shift(before, change, part)))
    }

    is_reanchored = anchor(before, node.part) != anchor(after, node.part)
    if is_reanchored or loses_a_shift(before, change, node.part) { parts.push(node.part) }
  }

  parts
}

fn loses_a_shift(before: Document, change: Change, part: Part) -> Bool {
  change is :set_effect(changed, effect, false)
    and changed == part
    and effect.shifts
    and before.style_of(part)?.applied(effect) is some(was)
    and was != effect.usual()
}

fn are_placed_alike(a: Position, b: Position) -> Bool {
  a == b or (a is :static | :relative and b is :static | :relative)
}

// What an absolute or fixed element's offsets are measured from, which CSS calls its containing
// block. The body stands for the page. No other element has an anchor.
fn anchor(document: Document, part: Part) -> Part? {
  claim every outer: Part { (result == outer) == is_anchored_to(document, part, outer) }

  at = try document.find(part)
  position = document.nodes[at].style.position
  if position is not :absolute | :fixed { return none }
  document.nodes[nearest_anchor(document, document.parent(at), position)].part
}

fn nearest_anchor(document: Document, at: Size, position: Position) -> Size {
  require at < document.nodes.size
  decreases at
  claim result <= at and document.is_within(at, result)
  claim result == 0 or can_anchor(document.nodes[result].style, position)
  claim every nearer in result + 1..=at {
    if document.is_within(at, nearer) { not can_anchor(document.nodes[nearer].style, position) }
  }

  claim never panics except ["deep recursion"]

  style = document.nodes[at].style
  if at == 0 or style.effects.any(applied => applied.acts_as().any(effect => effect.anchors)) {
    return at
  }

  if position == :absolute and style.position != :static { return at }
  nearest_anchor(document, document.parent(at), position)
}

// The rest is the rule, said of the elements by name. None of it runs.

// `parts` has just the elements that the rule names, once each and in document order.
pub spec fn are_warned_of(
  before: Document,
  change: Change,
  after: Document,
  parts: [Part],
) -> Bool {
  (every part: Part { parts.has(part) == may_move(before, change, after, part) })
    and is_in_order(before, parts)
}

spec fn is_in_order(document: Document, parts: [Part]) -> Bool {
  every later in 0..parts.size {
    every earlier in 0..later { precedes(document, parts[earlier], parts[later]) }
  }
}

spec fn may_move(before: Document, change: Change, after: Document, part: Part) -> Bool {
  if change is :move(..) or not keeps_its_scheme(before, after, change.part()) {
    part == change.part()
  } else {
    not keeps_its_anchor(before, after, part) or not keeps_its_shifts(before, after, part)
  }
}

// Going between static and relative isn't a new way of being placed.
spec fn keeps_its_scheme(before: Document, after: Document, part: Part) -> Bool {
  every position: Position {
    if position is :absolute | :fixed | :sticky {
      (before.style_of(part)?.position == position) == (after.style_of(part)?.position == position)
    }
  }
}

spec fn keeps_its_shifts(before: Document, after: Document, part: Part) -> Bool {
  every effect: Effect {
    if effect is :transform | :translate | :rotate | :scale {
      value_or_usual(before, part, effect) == value_or_usual(after, part, effect)
    }
  }
}

// The usual value leaves a box just where it would be with none.
spec fn value_or_usual(document: Document, part: Part, effect: Effect) -> Applied {
  document.style_of(part)?.applied(effect) else effect.usual()
}

spec fn keeps_its_anchor(before: Document, after: Document, part: Part) -> Bool {
  every outer: Part {
    is_anchored_to(before, part, outer) == is_anchored_to(after, part, outer)
  }
}

spec fn is_anchored_to(document: Document, part: Part, outer: Part) -> Bool {
  is_possible_anchor(document, part, outer) and every other: Part {
    if is_possible_anchor(document, part, other) { holds(document, other, outer) }
  }
}

spec fn is_possible_anchor(document: Document, part: Part, outer: Part) -> Bool {
  document.style_of(part) is some(style)
    and style.position is :absolute | :fixed
    and outer != part
    and holds(document, outer, part)
    and document.style_of(outer) is some(ancestor)
    and (outer == :body or can_anchor(ancestor, style.position))
}

spec fn can_anchor(ancestor: Style, position: Position) -> Bool {
  (any applied in ancestor.effects {
    any effect in applied.acts_as() {
      effect is :transform | :filter | :backdrop_filter | :perspective | :translate | :rotate
        | :scale
    }
  }) or (position == :absolute and ancestor.position != :static)
}
