// Trying one change in the model, to see whether it's a fix and what else it does.
import ./document { Change, Document }
import ./paint { covers }
import ./part { Part }
import ./placement
import ./side_effects { Covering, swaps, turns_over }

// `side_effects` has the other overlapping pairs that trade places, as they'd be afterward.
// `warned_of` has the elements that it may move on a real page.
pub data Fix { change: Change, side_effects: List<Covering>, warned_of: List<Part> }

// It's none unless the change can be made, and puts `chosen` on top of `other`.
pub fn attempt(document: Document, change: Change, chosen: Part, other: Part) -> Fix? {
  claim (result is not none) == lifts(document, change, chosen, other)
  claim if result is some(fix) {
    fix.change == change and owns_up(document, fix, chosen, other) and warns(document, fix)
  }

  changed = try document.after(change)
  if not covers(changed, chosen, other) { return none }
  side_effects =
    swaps(document, changed).filter(swap => swap != Covering { upper: chosen, lower: other })
  Fix { change, side_effects, warned_of: placement.warned_of(document, change, changed) }
}

// The rest is what has to be true of a fix. None of it runs.

pub spec fn lifts(document: Document, change: Change, chosen: Part, other: Part) -> Bool {
  document.after(change) is some(changed) and covers(changed, chosen, other)
}

// The fix lists every other overlapping pair that it turns over, and no pair besides.
pub spec fn owns_up(document: Document, fix: Fix, chosen: Part, other: Part) -> Bool {
  document.after(fix.change) is some(changed) and every swap: Covering {
    fix.side_effects.has(swap)
      == (turns_over(document, changed, swap) and (swap.upper, swap.lower) != (chosen, other))
  }
}

pub spec fn warns(document: Document, fix: Fix) -> Bool {
  document.after(fix.change) is some(changed)
    and placement.are_warned_of(document, fix.change, changed, fix.warned_of)
}
