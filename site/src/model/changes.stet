// What a change is meant to do, said of the elements by name and not of their indexes. None of this
// runs. It's what `Document.after` is proved against.
import ./document { Change, Document }
import ./part { Part }
import ./style { Effect, Style }

// It's none for the body, and for an element that isn't there.
pub spec fn parent_of(document: Document, part: Part) -> Part? {
  at = document.find(part) else return none
  if at == 0 { none } else { document.nodes[document.parent(at)].part }
}

// Whether `inner` is `outer`, or anywhere inside it.
pub spec fn holds(document: Document, outer: Part, inner: Part) -> Bool {
  document.find(outer) is some(ancestor)
    and document.find(inner) is some(at)
    and document.is_within(at, ancestor)
}

pub spec fn precedes(document: Document, a: Part, b: Part) -> Bool {
  document.find(a) is some(first) and document.find(b) is some(second) and first < second
}

pub spec fn can_make(document: Document, change: Change) -> Bool {
  change.part() != :body
    and document.find(change.part()) is not none
    and if change is :move(part, parent, next) {
      document.find(parent) is not none
        and not holds(document, part, parent)
        and if next is some(sibling) { parent_of(document, sibling) == parent }
    }
}

// The two have the same elements, and only the one that's named has a new style.
pub spec fn restyles_as_named(before: Document, change: Change, after: Document) -> Bool {
  every part: Part {
    match (before.style_of(part), after.style_of(part)) {
      (some(was), some(now)) => if part == change.part() {
        is_restyled(was, change, now)
      } else {
        now == was
      }
      (none, none) => true
      else => false
    }
  }
}

pub spec fn is_restyled(was: Style, change: Change, now: Style) -> Bool {
  match change {
    :set_position(_, position) => now == Style { ..was, position }
    :set_z_index(_, z_index) => now == Style { ..was, z_index }
    :set_effect(_, effect, is_on) => now == Style { ..was, effects: now.effects }
      and every other: Effect {
        now.applied(other)
          == if other != effect {
            was.applied(other)
          } else if is_on {
            some(was.applied(effect) else effect.usual())
          } else {
            none
          }
      }
    :raise(_, z_index) => now == Style { position: :relative, z_index, effects: was.effects }
    :move(..) => now == was
  }
}

// Only an element that's moved has a new parent, so it takes its children along.
pub spec fn reparents_as_named(before: Document, change: Change, after: Document) -> Bool {
  every part: Part {
    parent_of(after, part) == match change {
      :move(moved, parent, _) if moved == part => some(parent)
      else => parent_of(before, part)
    }
  }
}

// What's carried keeps its order, and so does what isn't. A moved element lands just before the
// sibling that's named, or else after them all.
pub spec fn reorders_as_named(before: Document, change: Change, after: Document) -> Bool {
  (every a: Part {
    every b: Part {
      if is_carried(before, change, a) == is_carried(before, change, b) {
        precedes(after, a, b) == precedes(before, a, b)
      }
    }
  })
    and if change is :move(part, parent, next) {
      every sibling: Part {
        if sibling != part and parent_of(before, sibling) == parent {
          precedes(after, sibling, part)
            == (next is not some(named) or precedes(before, sibling, named))
        }
      }
    }
}

pub spec fn is_carried(document: Document, change: Change, part: Part) -> Bool {
  change is :move(moved, _, _) and holds(document, moved, part)
}
