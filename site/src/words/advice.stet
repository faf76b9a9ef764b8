// Fixes in English. Code is marked with backticks.
import ./explain { name, series }
import ../model/document { Change }
import ../model/part { Part }
import ../model/side_effects { Covering }

pub fn instruction(change: Change) -> Text {
  match change {
    :set_position(part, position) => "Set `position: {position.name}` on {name(part)}"
    :set_z_index(part, some(z_index)) => "Set `z-index: {z_index}` on {name(part)}"
    :set_z_index(part, none) => "Remove `z-index` from {name(part)}"
    :set_effect(part, effect, true) => "Add `{effect.usual().declaration()}` to {name(part)}"
    :set_effect(part, effect, false) => "Remove `{effect.property}` from {name(part)}"
    :raise(part, z_index) => "Set `position: relative` and `z-index: {z_index}` on {name(part)}"
    :move(part, _, some(before)) => "Move {name(part)} to just before {name(before)}"
    :move(part, parent, none) => "Move {name(part)} to the end of {name(parent)}"
  }
}

pub fn side_effects(swaps: [Covering]) -> Text {
  if swaps.is_empty() { return "No other overlap changes." }

  var covered = Map<Part, List<Text>>()
  for swap in swaps {
    covered.get_or_insert(swap.upper, []).push(swap.lower.selector())
  }

  clauses = covered.map((upper, lowers) => "{upper.selector()} over {series(lowers)}")
  "Also puts {clauses.join("; ")}."
}

pub fn warning(warned_of: [Part]) -> Text? {
  claim (result is none) == warned_of.is_empty()

  if warned_of.is_empty() { return none }
  "On a real page, this may move {series(warned_of.map(part => part.selector()))}."
}

test "each kind of change reads as something to do" {
  changes: List<Change> = [
    :set_position(:nav, :fixed),
    :set_z_index(:nav, none),
    :set_z_index(:nav, -1),
    :set_effect(:nav, :isolation, true),
    :set_effect(:nav, :will_change, false),
    :raise(:nav, 2),
    :move(:nav, :main, :card),
    :move(:nav, :main, none),
  ]
  expect changes.map(change => instruction(change).replace("`", "")) == [
    "Set position: fixed on .nav",
    "Remove z-index from .nav",
    "Set z-index: -1 on .nav",
    "Add isolation: isolate to .nav",
    "Remove will-change from .nav",
    "Set position: relative and z-index: 2 on .nav",
    "Move .nav to just before .card",
    "Move .nav to the end of .main",
  ]
}

test "side effects are gathered by what rises" {
  expect side_effects([]) == "No other overlap changes."
  swaps = [
    Covering { upper: :menu, lower: :chat },
    Covering { upper: :card, lower: :glow },
    Covering { upper: :menu, lower: :main },
  ]
  expect side_effects(swaps) == "Also puts .menu over .chat and .main; .card over .glow."
}

test "a warning names what may move" {
  expect warning([:banner]) == "On a real page, this may move .banner."
  expect warning([:menu, :glow, :chat]) == "On a real page, this may move .menu, .glow and .chat."
}
