// Single changes that put one element on top of another. They're found by trying them.
import ./document { Change, Document }
import ./paint { covers }
import ./part { Part }
import ./style { Effect, Position, ZIndex }

pub data Covering { upper: Part, lower: Part }

// `side_effects` has the other overlapping pairs that trade places, as they'd be afterward.
pub data Fix { change: Change, side_effects: List<Covering> }

// The gentlest fix of each kind for each element, with the gentlest of all first.
pub fn to_lift(document: Document, chosen: Part, other: Part) -> List<Fix> {
  // Every suggested fix really puts the chosen element on top.
  claim every fix in result { lifts(document, fix.change, chosen, other) }

  var working = List<Fix>()
  for change in candidates(document, chosen, other) {
    invariant every fix in working { lifts(document, fix.change, chosen, other) }

    changed = document.after(change) else continue
    if not covers(changed, chosen, other) { continue }
    side_effects =
      swaps(document, changed).filter(swap => swap != Covering { upper: chosen, lower: other })
    working.push(Fix { change, side_effects })
  }

  working.sort_by(fix => upheaval(fix, chosen))

  var best = List<Fix>()
  for fix in working {
    invariant every kept in best { lifts(document, kept.change, chosen, other) }

    if not best.any(kept => are_alike(kept.change, fix.change)) { best.push(fix) }
  }

  best
}

spec fn lifts(document: Document, change: Change, chosen: Part, other: Part) -> Bool {
  document.after(change) is some(changed) and covers(changed, chosen, other)
}

// Sending the chosen element out to the body is an everyday fix, and any other move is a last
// resort. It doesn't count against a fix that the chosen element rises over something else too.
fn upheaval(fix: Fix, chosen: Part) -> (Bool, Size) {
  is_odd_move = fix.change is :move(part, parent, _) and (part, parent) != (chosen, Part.body)
  (is_odd_move, fix.side_effects.count(swap => swap.upper != chosen))
}

// Whether two changes are versions of one idea, such as two numbers for the same z-index.
fn are_alike(a: Change, b: Change) -> Bool {
  a.part() == b.part() and match (a, b) {
    (:set_position(..), :set_position(..))
      | (:set_z_index(..), :set_z_index(..))
      | (:move(..), :move(..)) => true
    (:set_effect(_, _, true), :set_effect(_, _, true)) => true
    else => a == b
  }
}

fn swaps(before: Document, after: Document) -> List<Covering> {
  var found = List<Covering>()
  for upper in before.parts() {
    for lower in before.parts() {
      if upper.overlap(lower) is none { continue }
      if covers(after, upper, lower) and not covers(before, upper, lower) {
        found.push(Covering { upper, lower })
      }
    }
  }

  found
}

// Only the two elements and their ancestors have any say. The plainer changes come first, and win
// when fixes are equally gentle.
fn candidates(document: Document, chosen: Part, other: Part) -> List<Change> {
  suspects = document.lineage([chosen]).reversed() + document.lineage([other]).reversed()
  parts = suspects.filter(at => at > 0).map(at => document.nodes[at].part)
  numbers = telling_numbers(document)
  parts.flat_map(part => restylings(part, numbers)) + parts.flat_map(part => moves(document, part))
}

// Any other z-index sorts among the page's numbers just as one of these does.
fn telling_numbers(document: Document) -> List<ZIndex> {
  var numbers = List<ZIndex>()
  for used in document.nodes.map(node => node.style.z_index else 0) {
    for step in [-1, 0, 1] {
      if ZIndex.of(used + step) is some(number) and not numbers.has(number) { numbers.push(number) }
    }
  }

  numbers.sorted_by(number => (number < 0, Int(number).abs()))
}

fn restylings(part: Part, numbers: [ZIndex]) -> List<Change> {
  var changes = List<Change>()
  for effect in Effect.all { changes.push(:set_effect(part, effect, false)) }
  changes.push(:set_z_index(part, none))
  for number in numbers { changes.push(:set_z_index(part, number)) }
  for position in Position.all { changes.push(:set_position(part, position)) }

  // Every effect seals alike, and this is the one that's made for the job.
  changes.push(:set_effect(part, :isolation, true))
  changes
}

fn moves(document: Document, part: Part) -> List<Change> {
  var changes = document.parts().map(parent => Change.move(part, parent, none))
  for at in 1..document.nodes.size {
    changes.push(:move(part, document.nodes[document.parent(at)].part, document.nodes[at].part))
  }

  changes
}
