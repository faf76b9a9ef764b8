// The one fix that isn't a single change, which gives a static element a position and a z-index.
import ./attempt { Fix, attempt, lifts, owns_up, warns }
import ./document { Change, Document }
import ./paint { covers }
import ./paint_proofs
import ./part { Part }
import ./style { ZIndex }
import ./verdict

// A static element's number is ignored, so it may take two declarations to outbid its rival.
pub fn raise_for(document: Document, chosen: Part, other: Part) -> Fix? {
  claim every change: Change {
    (result?.change == change)
      == (is_due(document, change, chosen, other) and lifts(document, change, chosen, other))
  }

  claim if result is some(fix) {
    owns_up(document, fix, chosen, other) and warns(document, fix)
  }

  proof paint_proofs.one_covers(document, chosen, other)
  if covers(document, chosen, other) { return none }
  settled = try verdict.between(document, chosen, other)
  (winner, loser) = (document.nodes[settled.upper_rival], document.nodes[settled.lower_rival])
  if loser.style.position != :static { return none }
  if attempt(document, :set_position(loser.part, :relative), chosen, other) is not none {
    return none
  }

  bid = if winner.style.level() is :numbered(z_index) { Int(z_index) } else { 0 }
  attempt(document, :raise(loser.part, try ZIndex.of(bid + 1)), chosen, other)
}

// The rest is the rule. None of it runs.

// Whether the change raises the static loser of the comparison to one more than the winner, where
// a position alone wouldn't do.
pub spec fn is_due(document: Document, change: Change, chosen: Part, other: Part) -> Bool {
  :raise(part, number) = change else return false
  settled = verdict.between(document, chosen, other) else return false
  (winner, loser) = (document.nodes[settled.upper_rival].style, document.nodes[settled.lower_rival])
  document.nodes[settled.lower].part == chosen
    and part == loser.part
    and part != :body
    and loser.style.position == :static
    and number == 1 + if winner.position == :static { 0 } else { winner.z_index else 0 }
    and not lifts(document, :set_position(part, :relative), chosen, other)
}

pub spec fn spares_the_rest(document: Document, change: Change) -> Bool {
  document.after(change) is some(changed) and every part: Part {
    if document.style_of(part) is some(was) {
      changed.style_of(part) is some(now)
        and now.effects == was.effects
        and (now == was or (part == change.part() and was.position == :static and now.is_sealed()))
    }
  }
}
