// Which of the changes that work are suggested, and in what order.
import ./attempt { Fix }
import ./document { Change }
import ./part { Part }
import ./style { Effect }

// Sending the chosen element out to the body is an everyday fix, and any other move is a last
// resort. It doesn't count against a fix that the chosen element rises over something else too.
pub fn upheaval(fix: Fix, chosen: Part) -> (Bool, Size) {
  is_odd_move = fix.change is :move(part, parent, _) and (part, parent) != (chosen, Part.body)
  (is_odd_move, fix.side_effects.count(swap => swap.upper != chosen))
}

pub fn first_of_each_kind(fixes: [Fix]) -> List<Fix> {
  claim every kept in result { fixes.has(kept) }
  claim every fix in fixes {
    any kept in result { kind_of(kept.change) == kind_of(fix.change) }
  }

  claim result.all_distinct(fix => kind_of(fix.change))

  var best = List<Fix>()
  for fix in fixes {
    if not best.any(kept => are_alike(kept.change, fix.change)) { best.push(fix) }
  }

  best
}

// Whether two changes are versions of one idea, such as two numbers for the same z-index.
fn are_alike(a: Change, b: Change) -> Bool {
  claim result == (kind_of(a) == kind_of(b))

  a.part() == b.part() and match (a, b) {
    (:set_position(..), :set_position(..))
      | (:set_z_index(..), :set_z_index(..))
      | (:raise(..), :raise(..))
      | (:move(..), :move(..)) => true
    (:set_effect(_, _, true), :set_effect(_, _, true)) => true
    else => a == b
  }
}

// The rest says what the kinds of fix are. None of it runs.

pub type Kind =
  | reposition(Part)
  | renumber(Part)
  | seal(Part)
  | remove_effect(Part, Effect)
  | raise(Part)
  | move(Part)

pub spec fn kind_of(change: Change) -> Kind {
  match change {
    :set_position(part, _) => :reposition(part)
    :set_z_index(part, _) => :renumber(part)
    :set_effect(part, _, true) => :seal(part)
    :set_effect(part, effect, false) => :remove_effect(part, effect)
    :raise(part, _) => :raise(part)
    :move(part, _, _) => :move(part)
  }
}
