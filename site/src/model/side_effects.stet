// Which overlaps a change turns over.
import ./boxes
import ./document { Document }
import ./paint { covers }
import ./part { Part }

pub data Covering { upper: Part, lower: Part }

// Every overlapping pair that trades places, as it is afterward.
pub fn swaps(before: Document, after: Document) -> List<Covering> {
  proved require every part: Part { (before.find(part) is none) == (after.find(part) is none) }
  claim every swap: Covering { result.has(swap) == turns_over(before, after, swap) }

  parts = before.parts()
  (was, now) = (paint.places(before, parts), paint.places(after, parts))

  // This is only for speed. `boxes.overlap` would say so too, but it goes through the whole page to
  // place each plain box, and a change to the largest pages would take half as long again.
  all_overlap = boxes.are_plain(before)
  var found = List<Covering>()
  for high, upper in parts {
    invariant every swap: Covering {
      found.has(swap) == (turns_over(before, after, swap) and is_passed(before, swap, high, 0))
    }

    for low, lower in parts {
      invariant every swap: Covering {
        found.has(swap) == (turns_over(before, after, swap) and is_passed(before, swap, high, low))
      }

      rises = was[high] < was[low] and now[high] > now[low]
      counts = rises and (all_overlap or boxes.overlap(before, upper, lower) is not none)
      if counts { found.push(Covering { upper, lower }) }
    }
  }

  found
}

// The rest is the rule, and what its proof needs. None of it runs.

pub spec fn turns_over(before: Document, after: Document, swap: Covering) -> Bool {
  boxes.overlap(before, swap.upper, swap.lower) is not none
    and covers(before, swap.lower, swap.upper)
    and covers(after, swap.upper, swap.lower)
}

// Whether `swaps` has tried the pair by the time that it comes to these two indexes.
spec fn is_passed(document: Document, swap: Covering, high: Int, low: Int) -> Bool {
  document.find(swap.upper) is some(upper)
    and document.find(swap.lower) is some(lower)
    and (upper < high or (upper == high and lower < low))
}
