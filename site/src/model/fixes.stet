// Changes that put one element on top of another. They're found by trying them.
import ./attempt { Fix, attempt, lifts, owns_up, warns }
import ./changes { can_make, precedes }
import ./document { Change, Document, Node }
import ./likeness
import ./paint { covers }
import ./paint_proofs
import ./part { Part }
import ./style { Effect, Position, ZIndex }
import ./verdict

part fixes_proofs

// The raise, where there is one, and then the single changes.
pub fn to_lift(document: Document, chosen: Part, other: Part) -> List<Fix> {
  // Every suggested fix really puts the chosen element on top.
  claim every fix in result { lifts(document, fix.change, chosen, other) }
  claim every fix in result { owns_up(document, fix, chosen, other) }
  claim every fix in result { warns(document, fix) }

  // Whatever single change would do that, just one fix of its kind is suggested.
  claim if not covers(document, chosen, other) { misses_none(document, result, chosen, other) }
  claim result.all_distinct(fix => kind_of(fix.change))

  // A raise is offered just when it's due and works, and then comes first. The rest follow as ever.
  claim every change: Change {
    if is_due(document, change, chosen, other) and lifts(document, change, chosen, other) {
      result.first()?.change == change
    }
  }

  claim every at, fix in result {
    if fix.change is :raise(..) { at == 0 and is_due(document, fix.change, chosen, other) }
  }

  claim result[if result.first()?.change is some(:raise(..)) { 1 } else { 0 }..]
    == single_changes(document, chosen, other)

  // No raise unpins a box, or undoes a seal that the reader may want.
  claim every fix in result {
    if fix.change is :raise(..) { spares_the_rest(document, fix.change) }
  }

  claim never panics except ["deep recursion"]
  claim terminates

  singles = single_changes(document, chosen, other)
  if raise_for(document, chosen, other) is some(raise) { [raise] + singles } else { singles }
}

// The gentlest fix of each kind for each element, with the gentlest of all first.
fn single_changes(document: Document, chosen: Part, other: Part) -> List<Fix> {
  claim every fix in result { fix.change is not :raise(..) }
  claim every fix in result { owns_up(document, fix, chosen, other) }

  first_of_each_kind(all_that_work(document, chosen, other).sorted_by(fix => upheaval(fix, chosen)))
}

// A static element's number is ignored, so it may take two declarations to outbid its rival.
fn raise_for(document: Document, chosen: Part, other: Part) -> Fix? {
  claim every change: Change {
    (result?.change == change)
      == (is_due(document, change, chosen, other) and lifts(document, change, chosen, other))
  }

  claim if result is some(fix) {
    owns_up(document, fix, chosen, other) and warns(document, fix)
  }

  proof paint_proofs.one_covers(document, chosen, other)
  if covers(document, chosen, other) { return none }
  settled = try verdict.between(document, chosen, other)
  (winner, loser) = (document.nodes[settled.upper_rival], document.nodes[settled.lower_rival])
  if loser.style.position != :static { return none }
  if attempt(document, :set_position(loser.part, :relative), chosen, other) is not none {
    return none
  }

  bid = if winner.style.level() is :numbered(z_index) { Int(z_index) } else { 0 }
  attempt(document, :raise(loser.part, try ZIndex.of(bid + 1)), chosen, other)
}

spec fn misses_none(document: Document, fixes: [Fix], chosen: Part, other: Part) -> Bool {
  every change: Change {
    if change is not :raise(..) and lifts(document, change, chosen, other) {
      any fix in fixes { kind_of(fix.change) == kind_of(change) }
    }
  }
}

// Whether the change raises the static loser of the comparison to one more than the winner, where
// a position alone wouldn't do.
spec fn is_due(document: Document, change: Change, chosen: Part, other: Part) -> Bool {
  :raise(part, number) = change else return false
  settled = verdict.between(document, chosen, other) else return false
  (winner, loser) = (document.nodes[settled.upper_rival].style, document.nodes[settled.lower_rival])
  document.nodes[settled.lower].part == chosen
    and part == loser.part
    and part != :body
    and loser.style.position == :static
    and number == 1 + if winner.position == :static { 0 } else { winner.z_index else 0 }
    and not lifts(document, :set_position(part, :relative), chosen, other)
}

spec fn spares_the_rest(document: Document, change: Change) -> Bool {
  document.after(change) is some(changed) and every part: Part {
    if document.style_of(part) is some(was) {
      changed.style_of(part) is some(now)
        and now.effects == was.effects
        and (now == was or (part == change.part() and was.position == :static and now.is_sealed()))
    }
  }
}

type Kind =
  | reposition(Part)
  | renumber(Part)
  | seal(Part)
  | remove_effect(Part, Effect)
  | raise(Part)
  | move(Part)

spec fn kind_of(change: Change) -> Kind {
  match change {
    :set_position(part, _) => :reposition(part)
    :set_z_index(part, _) => :renumber(part)
    :set_effect(part, _, true) => :seal(part)
    :set_effect(part, effect, false) => :remove_effect(part, effect)
    :raise(part, _) => :raise(part)
    :move(part, _, _) => :move(part)
  }
}

fn all_that_work(document: Document, chosen: Part, other: Part) -> List<Fix> {
  claim every fix in result { fix.change is not :raise(..) }
  claim every fix in result { lifts(document, fix.change, chosen, other) }
  claim every fix in result { owns_up(document, fix, chosen, other) }
  claim every fix in result { warns(document, fix) }
  claim if not covers(document, chosen, other) { misses_none(document, result, chosen, other) }

  tries = candidates(document, chosen, other)
  working = tries.filter_map(change => attempt(document, change, chosen, other))
  prove every change: Change {
    if change is not :raise(..)
        and lifts(document, change, chosen, other)
        and not covers(document, chosen, other) {
      any fix in working { kind_of(fix.change) == kind_of(change) }
    }
  } by {
    stand_ins_work(document, change, chosen, other)
    prove tries.has(stand_in(document, change))
    prove attempt(document, stand_in(document, change), chosen, other) is some(fix)
      and working.has(fix)
  }

  working
}

fn first_of_each_kind(fixes: [Fix]) -> List<Fix> {
  claim every kept in result { fixes.has(kept) }
  claim every fix in fixes {
    any kept in result { kind_of(kept.change) == kind_of(fix.change) }
  }

  claim result.all_distinct(fix => kind_of(fix.change))

  var best = List<Fix>()
  for fix in fixes {
    if not best.any(kept => are_alike(kept.change, fix.change)) { best.push(fix) }
  }

  best
}

// Sending the chosen element out to the body is an everyday fix, and any other move is a last
// resort. It doesn't count against a fix that the chosen element rises over something else too.
fn upheaval(fix: Fix, chosen: Part) -> (Bool, Size) {
  is_odd_move = fix.change is :move(part, parent, _) and (part, parent) != (chosen, Part.body)
  (is_odd_move, fix.side_effects.count(swap => swap.upper != chosen))
}

// Whether two changes are versions of one idea, such as two numbers for the same z-index.
fn are_alike(a: Change, b: Change) -> Bool {
  claim result == (kind_of(a) == kind_of(b))

  a.part() == b.part() and match (a, b) {
    (:set_position(..), :set_position(..))
      | (:set_z_index(..), :set_z_index(..))
      | (:raise(..), :raise(..))
      | (:move(..), :move(..)) => true
    (:set_effect(_, _, true), :set_effect(_, _, true)) => true
    else => a == b
  }
}

// Only the two elements and their ancestors have any say. The plainer changes come first, and win
// when fixes are equally gentle.
fn candidates(document: Document, chosen: Part, other: Part) -> List<Change> {
  claim every change in result { change is not :raise(..) }
  claim every change: Change {
    if is_candidate(document, change, chosen, other) { result.has(change) }
  }

  own_line = document.lineage([chosen]).reversed()
  suspects = own_line + document.lineage([other]).reversed().filter(at => not own_line.has(at))
  parts = suspects.filter(at => at > 0).map(at => document.nodes[at].part)
  numbers = telling_numbers(document)
  restyled = parts.flat_map(part => restylings(part, numbers))
  moved = parts.flat_map(part => moves(document, part))
  prove every change: Change {
    if is_candidate(document, change, chosen, other) { restyled.has(change) or moved.has(change) }
  } by {
    prove document.find(change.part()) is some(at) and at > 0 and suspects.has(at)
    prove parts.has(change.part())
    prove if change is :move(..) {
      moves(document, change.part()).has(change)
    } else {
      restylings(change.part(), numbers).has(change)
    }
  }

  restyled + moved
}

// Any other z-index sorts among the page's numbers just as one of these does.
fn telling_numbers(document: Document) -> List<ZIndex> {
  claim every number: ZIndex {
    if is_telling(document, number) { result.has(number) }
  }

  var numbers = List<ZIndex>()
  for at, node in document.nodes {
    invariant every seen in 0..at {
      every number: ZIndex {
        if is_near(document.nodes[seen], number) { numbers.has(number) }
      }
    }

    used = node.style.z_index else 0
    for near in used - 1..used + 2 {
      if ZIndex.of(near) is some(number) and not numbers.has(number) { numbers.push(number) }
    }
  }

  numbers.sorted_by(number => (number < 0, Int(number).abs()))
}

fn restylings(part: Part, numbers: [ZIndex]) -> List<Change> {
  claim every change in result { change is not :raise(..) }
  claim every effect: Effect { result.has(:set_effect(part, effect, false)) }
  claim every position: Position { result.has(:set_position(part, position)) }
  claim every number in numbers { result.has(:set_z_index(part, number)) }
  claim result.has(:set_z_index(part, none)) and result.has(:set_effect(part, :isolation, true))

  var changes = List<Change>()
  for effect in Effect.all { changes.push(:set_effect(part, effect, false)) }
  changes.push(:set_z_index(part, none))
  for number in numbers { changes.push(:set_z_index(part, number)) }
  for position in Position.all { changes.push(:set_position(part, position)) }

  // Every effect seals alike, and this is the one that's made for the job.
  changes.push(:set_effect(part, :isolation, true))
  changes
}

fn moves(document: Document, part: Part) -> List<Change> {
  claim every change in result { change is :move(..) }
  claim every parent: Part {
    every next: Part? {
      if can_make(document, :move(part, parent, next)) { result.has(:move(part, parent, next)) }
    }
  }

  var changes = document.parts().map(parent => Change.move(part, parent, none))
  for at in 1..document.nodes.size {
    changes.push(:move(part, document.nodes[document.parent(at)].part, document.nodes[at].part))
  }

  changes
}
