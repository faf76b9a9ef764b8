// Single changes that put one element on top of another. They're found by trying them.
import ./document { Change, Document }
import ./paint { covers }
import ./paint_proofs
import ./part { Part }
import ./style { Effect, Position, ZIndex }

pub data Covering { upper: Part, lower: Part }

// `side_effects` has the other overlapping pairs that trade places, as they'd be afterward.
pub data Fix { change: Change, side_effects: List<Covering> }

// The gentlest fix of each kind for each element, with the gentlest of all first.
pub fn to_lift(document: Document, chosen: Part, other: Part) -> List<Fix> {
  // Every suggested fix really puts the chosen element on top.
  claim every fix in result { lifts(document, fix.change, chosen, other) }
  claim every fix in result { owns_up(document, fix, chosen, other) }

  first_of_each_kind(all_that_work(document, chosen, other).sorted_by(fix => upheaval(fix, chosen)))
}

spec fn lifts(document: Document, change: Change, chosen: Part, other: Part) -> Bool {
  document.after(change) is some(changed) and covers(changed, chosen, other)
}

// The fix lists every other overlapping pair that it turns over, and no pair besides.
spec fn owns_up(document: Document, fix: Fix, chosen: Part, other: Part) -> Bool {
  document.after(fix.change) is some(changed) and every swap: Covering {
    fix.side_effects.has(swap)
      == (turns_over(document, changed, swap) and (swap.upper, swap.lower) != (chosen, other))
  }
}

spec fn turns_over(before: Document, after: Document, swap: Covering) -> Bool {
  swap.upper.overlap(swap.lower) is not none
    and covers(before, swap.lower, swap.upper)
    and covers(after, swap.upper, swap.lower)
}

fn all_that_work(document: Document, chosen: Part, other: Part) -> List<Fix> {
  claim every fix in result { lifts(document, fix.change, chosen, other) }
  claim every fix in result { owns_up(document, fix, chosen, other) }

  candidates(document, chosen, other).filter_map(change => attempt(document, change, chosen, other))
}

fn attempt(document: Document, change: Change, chosen: Part, other: Part) -> Fix? {
  claim (result is not none) == lifts(document, change, chosen, other)
  claim if result is some(fix) {
    fix.change == change and owns_up(document, fix, chosen, other)
  }

  changed = try document.after(change)
  if not covers(changed, chosen, other) { return none }
  side_effects =
    swaps(document, changed).filter(swap => swap != Covering { upper: chosen, lower: other })
  Fix { change, side_effects }
}

fn first_of_each_kind(fixes: [Fix]) -> List<Fix> {
  claim every kept in result { fixes.has(kept) }

  var best = List<Fix>()
  for fix in fixes {
    if not best.any(kept => are_alike(kept.change, fix.change)) { best.push(fix) }
  }

  best
}

// Sending the chosen element out to the body is an everyday fix, and any other move is a last
// resort. It doesn't count against a fix that the chosen element rises over something else too.
fn upheaval(fix: Fix, chosen: Part) -> (Bool, Size) {
  is_odd_move = fix.change is :move(part, parent, _) and (part, parent) != (chosen, Part.body)
  (is_odd_move, fix.side_effects.count(swap => swap.upper != chosen))
}

// Whether two changes are versions of one idea, such as two numbers for the same z-index.
fn are_alike(a: Change, b: Change) -> Bool {
  a.part() == b.part() and match (a, b) {
    (:set_position(..), :set_position(..))
      | (:set_z_index(..), :set_z_index(..))
      | (:move(..), :move(..)) => true
    (:set_effect(_, _, true), :set_effect(_, _, true)) => true
    else => a == b
  }
}

fn swaps(before: Document, after: Document) -> List<Covering> {
  proved require every part: Part { (before.find(part) is none) == (after.find(part) is none) }
  claim every swap: Covering { result.has(swap) == turns_over(before, after, swap) }

  parts = before.parts()
  pairs = parts.flat_map(upper => parts.map(lower => Covering { upper, lower }))
  prove every swap: Covering {
    if parts.has(swap.upper) and parts.has(swap.lower) { pairs.has(swap) }
  }

  prove every swap: Covering {
    turns_over(before, after, swap)
      == (swap.upper.overlap(swap.lower) is not none and rises(before, after, swap))
  } by {
    paint_proofs.one_covers(before, swap.upper, swap.lower)
    paint_proofs.one_covers(after, swap.upper, swap.lower)
  }

  pairs.filter(swap => swap.upper.overlap(swap.lower) is not none and rises(before, after, swap))
}

fn rises(before: Document, after: Document, swap: Covering) -> Bool {
  covers(after, swap.upper, swap.lower) and not covers(before, swap.upper, swap.lower)
}

// Only the two elements and their ancestors have any say. The plainer changes come first, and win
// when fixes are equally gentle.
fn candidates(document: Document, chosen: Part, other: Part) -> List<Change> {
  suspects = document.lineage([chosen]).reversed() + document.lineage([other]).reversed()
  parts = suspects.filter(at => at > 0).map(at => document.nodes[at].part)
  numbers = telling_numbers(document)
  parts.flat_map(part => restylings(part, numbers)) + parts.flat_map(part => moves(document, part))
}

// Any other z-index sorts among the page's numbers just as one of these does.
fn telling_numbers(document: Document) -> List<ZIndex> {
  var numbers = List<ZIndex>()
  for used in document.nodes.map(node => node.style.z_index else 0) {
    for step in [-1, 0, 1] {
      if ZIndex.of(used + step) is some(number) and not numbers.has(number) { numbers.push(number) }
    }
  }

  numbers.sorted_by(number => (number < 0, Int(number).abs()))
}

fn restylings(part: Part, numbers: [ZIndex]) -> List<Change> {
  var changes = List<Change>()
  for effect in Effect.all { changes.push(:set_effect(part, effect, false)) }
  changes.push(:set_z_index(part, none))
  for number in numbers { changes.push(:set_z_index(part, number)) }
  for position in Position.all { changes.push(:set_position(part, position)) }

  // Every effect seals alike, and this is the one that's made for the job.
  changes.push(:set_effect(part, :isolation, true))
  changes
}

fn moves(document: Document, part: Part) -> List<Change> {
  var changes = document.parts().map(parent => Change.move(part, parent, none))
  for at in 1..document.nodes.size {
    changes.push(:move(part, document.nodes[document.parent(at)].part, document.nodes[at].part))
  }

  changes
}
