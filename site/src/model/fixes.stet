// Changes that put one element on top of another. They're found by trying them.
import ./attempt { Fix, attempt, lifts, owns_up, warns }
import ./candidates { candidates, is_candidate, is_telling, number_of }
import ./changes { precedes }
import ./document { Change, Document }
import ./likeness
import ./paint { covers }
import ./paint_proofs
import ./part { Part }
import ./ranking { first_of_each_kind, kind_of, upheaval }
import ./style { ZIndex }
import ./verdict

part fixes_proofs

// The raise, where there is one, and then the single changes.
pub fn to_lift(document: Document, chosen: Part, other: Part) -> List<Fix> {
  // Every suggested fix really puts the chosen element on top.
  claim every fix in result { lifts(document, fix.change, chosen, other) }
  claim every fix in result { owns_up(document, fix, chosen, other) }
  claim every fix in result { warns(document, fix) }

  // Whatever single change would do that, just one fix of its kind is suggested.
  claim if not covers(document, chosen, other) { misses_none(document, result, chosen, other) }
  claim result.all_distinct(fix => kind_of(fix.change))

  // A raise is offered just when it's due and works, and then comes first. The rest follow as ever.
  claim every change: Change {
    if is_due(document, change, chosen, other) and lifts(document, change, chosen, other) {
      result.first()?.change == change
    }
  }

  claim every at, fix in result {
    if fix.change is :raise(..) { at == 0 and is_due(document, fix.change, chosen, other) }
  }

  claim result[if result.first()?.change is some(:raise(..)) { 1 } else { 0 }..]
    == single_changes(document, chosen, other)

  // No raise unpins a box, or undoes a seal that the reader may want.
  claim every fix in result {
    if fix.change is :raise(..) { spares_the_rest(document, fix.change) }
  }

  claim never panics except ["deep recursion"]
  claim terminates

  singles = single_changes(document, chosen, other)
  if raise_for(document, chosen, other) is some(raise) { [raise] + singles } else { singles }
}

// The gentlest fix of each kind for each element, with the gentlest of all first.
fn single_changes(document: Document, chosen: Part, other: Part) -> List<Fix> {
  claim every fix in result { fix.change is not :raise(..) }
  claim every fix in result { owns_up(document, fix, chosen, other) }

  first_of_each_kind(all_that_work(document, chosen, other).sorted_by(fix => upheaval(fix, chosen)))
}

// A static element's number is ignored, so it may take two declarations to outbid its rival.
fn raise_for(document: Document, chosen: Part, other: Part) -> Fix? {
  claim every change: Change {
    (result?.change == change)
      == (is_due(document, change, chosen, other) and lifts(document, change, chosen, other))
  }

  claim if result is some(fix) {
    owns_up(document, fix, chosen, other) and warns(document, fix)
  }

  proof paint_proofs.one_covers(document, chosen, other)
  if covers(document, chosen, other) { return none }
  settled = try verdict.between(document, chosen, other)
  (winner, loser) = (document.nodes[settled.upper_rival], document.nodes[settled.lower_rival])
  if loser.style.position != :static { return none }
  if attempt(document, :set_position(loser.part, :relative), chosen, other) is not none {
    return none
  }

  bid = if winner.style.level() is :numbered(z_index) { Int(z_index) } else { 0 }
  attempt(document, :raise(loser.part, try ZIndex.of(bid + 1)), chosen, other)
}

spec fn misses_none(document: Document, fixes: [Fix], chosen: Part, other: Part) -> Bool {
  every change: Change {
    if change is not :raise(..) and lifts(document, change, chosen, other) {
      any fix in fixes { kind_of(fix.change) == kind_of(change) }
    }
  }
}

// Whether the change raises the static loser of the comparison to one more than the winner, where
// a position alone wouldn't do.
spec fn is_due(document: Document, change: Change, chosen: Part, other: Part) -> Bool {
  :raise(part, number) = change else return false
  settled = verdict.between(document, chosen, other) else return false
  (winner, loser) = (document.nodes[settled.upper_rival].style, document.nodes[settled.lower_rival])
  document.nodes[settled.lower].part == chosen
    and part == loser.part
    and part != :body
    and loser.style.position == :static
    and number == 1 + if winner.position == :static { 0 } else { winner.z_index else 0 }
    and not lifts(document, :set_position(part, :relative), chosen, other)
}

spec fn spares_the_rest(document: Document, change: Change) -> Bool {
  document.after(change) is some(changed) and every part: Part {
    if document.style_of(part) is some(was) {
      changed.style_of(part) is some(now)
        and now.effects == was.effects
        and (now == was or (part == change.part() and was.position == :static and now.is_sealed()))
    }
  }
}

fn all_that_work(document: Document, chosen: Part, other: Part) -> List<Fix> {
  claim every fix in result { fix.change is not :raise(..) }
  claim every fix in result { lifts(document, fix.change, chosen, other) }
  claim every fix in result { owns_up(document, fix, chosen, other) }
  claim every fix in result { warns(document, fix) }
  claim if not covers(document, chosen, other) { misses_none(document, result, chosen, other) }

  tries = candidates(document, chosen, other)
  working = tries.filter_map(change => attempt(document, change, chosen, other))
  prove every change: Change {
    if change is not :raise(..)
        and lifts(document, change, chosen, other)
        and not covers(document, chosen, other) {
      any fix in working { kind_of(fix.change) == kind_of(change) }
    }
  } by {
    stand_ins_work(document, change, chosen, other)
    prove tries.has(stand_in(document, change))
    prove attempt(document, stand_in(document, change), chosen, other) is some(fix)
      and working.has(fix)
  }

  working
}
