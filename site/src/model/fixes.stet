// Changes that put one element on top of another. They're found by trying them.
import ./attempt { Fix, attempt, lifts, owns_up, warns }
import ./candidates { candidates, is_candidate, is_telling, number_of }
import ./changes { precedes }
import ./document { Change, Document }
import ./likeness
import ./paint { covers }
import ./part { Part }
import ./raise { is_due, raise_for, spares_the_rest }
import ./ranking { first_of_each_kind, kind_of, upheaval }
import ./style { ZIndex }

part fixes_proofs

// The raise, where there is one, and then the single changes.
pub fn to_lift(document: Document, chosen: Part, other: Part) -> List<Fix> {
  // Every suggested fix really puts the chosen element on top.
  claim every fix in result { lifts(document, fix.change, chosen, other) }
  claim every fix in result { owns_up(document, fix, chosen, other) }
  claim every fix in result { warns(document, fix) }

  // Whatever single change would do that, just one fix of its kind is suggested.
  claim if not covers(document, chosen, other) { misses_none(document, result, chosen, other) }
  claim result.all_distinct(fix => kind_of(fix.change))

  // A raise is offered just when it's due and works, and then comes first. The rest follow as ever.
  claim every change: Change {
    if is_due(document, change, chosen, other) and lifts(document, change, chosen, other) {
      result.first()?.change == change
    }
  }

  claim every at, fix in result {
    if fix.change is :raise(..) { at == 0 and is_due(document, fix.change, chosen, other) }
  }

  claim result[if result.first()?.change is some(:raise(..)) { 1 } else { 0 }..]
    == single_changes(document, chosen, other)

  // No raise unpins a box, or undoes a seal that the reader may want.
  claim every fix in result {
    if fix.change is :raise(..) { spares_the_rest(document, fix.change) }
  }

  claim never panics except ["deep recursion"]
  claim terminates

  singles = single_changes(document, chosen, other)
  if raise_for(document, chosen, other) is some(raise) { [raise] + singles } else { singles }
}

// The gentlest fix of each kind for each element, with the gentlest of all first.
fn single_changes(document: Document, chosen: Part, other: Part) -> List<Fix> {
  claim every fix in result { fix.change is not :raise(..) }
  claim every fix in result { owns_up(document, fix, chosen, other) }

  first_of_each_kind(all_that_work(document, chosen, other).sorted_by(fix => upheaval(fix, chosen)))
}

fn all_that_work(document: Document, chosen: Part, other: Part) -> List<Fix> {
  claim every fix in result { fix.change is not :raise(..) }
  claim every fix in result { lifts(document, fix.change, chosen, other) }
  claim every fix in result { owns_up(document, fix, chosen, other) }
  claim every fix in result { warns(document, fix) }
  claim if not covers(document, chosen, other) { misses_none(document, result, chosen, other) }

  tries = candidates(document, chosen, other)
  working = tries.filter_map(change => attempt(document, change, chosen, other))
  prove every change: Change {
    if change is not :raise(..)
        and lifts(document, change, chosen, other)
        and not covers(document, chosen, other) {
      any fix in working { kind_of(fix.change) == kind_of(change) }
    }
  } by {
    stand_ins_work(document, change, chosen, other)
    prove tries.has(stand_in(document, change))
    prove attempt(document, stand_in(document, change), chosen, other) is some(fix)
      and working.has(fix)
  }

  working
}

spec fn misses_none(document: Document, fixes: [Fix], chosen: Part, other: Part) -> Bool {
  every change: Change {
    if change is not :raise(..) and lifts(document, change, chosen, other) {
      any fix in fixes { kind_of(fix.change) == kind_of(change) }
    }
  }
}
