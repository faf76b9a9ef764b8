// The single changes that are worth trying. fixes_proofs.stet shows that no others are needed.
import ./changes { can_make }
import ./document { Change, Document, Node }
import ./likeness
import ./part { Part }
import ./style { Effect, Position, ZIndex }

// Only the two elements and their ancestors have any say. The plainer changes come first, and win
// when fixes are equally gentle.
pub fn candidates(document: Document, chosen: Part, other: Part) -> List<Change> {
  claim every change in result { change is not :raise(..) }
  claim every change: Change {
    if is_candidate(document, change, chosen, other) { result.has(change) }
  }

  own_line = document.lineage([chosen]).reversed()
  suspects = own_line + document.lineage([other]).reversed().filter(at => not own_line.has(at))
  parts = suspects.filter(at => at > 0).map(at => document.nodes[at].part)
  numbers = telling_numbers(document)
  restyled = parts.flat_map(part => restylings(part, numbers))
  moved = parts.flat_map(part => moves(document, part))
  prove every change: Change {
    if is_candidate(document, change, chosen, other) { restyled.has(change) or moved.has(change) }
  } by {
    prove document.find(change.part()) is some(at) and at > 0 and suspects.has(at)
    prove parts.has(change.part())
    prove if change is :move(..) {
      moves(document, change.part()).has(change)
    } else {
      restylings(change.part(), numbers).has(change)
    }
  }

  restyled + moved
}

// Any other z-index sorts among the page's numbers just as one of these does.
fn telling_numbers(document: Document) -> List<ZIndex> {
  claim every number: ZIndex {
    if is_telling(document, number) { result.has(number) }
  }

  var numbers = List<ZIndex>()
  for at, node in document.nodes {
    invariant every seen in 0..at {
      every number: ZIndex {
        if is_near(document.nodes[seen], number) { numbers.has(number) }
      }
    }

    used = node.style.z_index else 0
    for near in used - 1..used + 2 {
      if ZIndex.of(near) is some(number) and not numbers.has(number) { numbers.push(number) }
    }
  }

  numbers.sorted_by(number => (number < 0, Int(number).abs()))
}

fn restylings(part: Part, numbers: [ZIndex]) -> List<Change> {
  claim every change in result { change is not :raise(..) }
  claim every effect: Effect { result.has(:set_effect(part, effect, false)) }
  claim every position: Position { result.has(:set_position(part, position)) }
  claim every number in numbers { result.has(:set_z_index(part, number)) }
  claim result.has(:set_z_index(part, none)) and result.has(:set_effect(part, :isolation, true))

  var changes = List<Change>()
  for effect in Effect.all { changes.push(:set_effect(part, effect, false)) }
  changes.push(:set_z_index(part, none))
  for number in numbers { changes.push(:set_z_index(part, number)) }
  for position in Position.all { changes.push(:set_position(part, position)) }

  // Every effect seals alike, and this is the one that's made for the job.
  changes.push(:set_effect(part, :isolation, true))
  changes
}

fn moves(document: Document, part: Part) -> List<Change> {
  claim every change in result { change is :move(..) }
  claim every parent: Part {
    every next: Part? {
      if can_make(document, :move(part, parent, next)) { result.has(:move(part, parent, next)) }
    }
  }

  var changes = document.parts().map(parent => Change.move(part, parent, none))
  for at in 1..document.nodes.size {
    changes.push(:move(part, document.nodes[document.parent(at)].part, document.nodes[at].part))
  }

  changes
}

// The rest says which changes have to be tried. None of it runs.

pub spec fn is_candidate(document: Document, change: Change, chosen: Part, other: Part) -> Bool {
  can_make(document, change)
    and likeness.has_a_say(document, (chosen, other), change.part())
    and match change {
      :set_z_index(_, some(number)) => is_telling(document, number)
      :set_effect(_, effect, true) => effect == :isolation
      :raise(..) => false
      else => true
    }
}

pub spec fn is_telling(document: Document, number: Int) -> Bool {
  any node in document.nodes { is_near(node, number) }
}

spec fn is_near(node: Node, number: Int) -> Bool { -1 <= number - number_of(node) <= 1 }

pub spec fn number_of(node: Node) -> Int { node.style.z_index else 0 }
