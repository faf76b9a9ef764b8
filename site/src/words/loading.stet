// What a reader is told about the CSS that they've loaded.
import ./explain { series }
import ../css/sheet { Sheet, in_will_change }
import ../model/style { effect_named }

pub data Note { remarks: List<Text> = [], warning: Text? = none }

// These, and any longer names that begin with them, can change what covers what.
const risky: List<Text> = [
  "display", "float", "overflow", "contain", "mask", "animation", "transform-style",
  "content-visibility",
]

pub fn note(sheet: Sheet) -> Note {
  var remarks = List<Text>()
  if not sheet.skipped.is_empty() { remarks.push("Skipped {series(sheet.skipped)}.") }
  for node in sheet.document.nodes {
    if sheet.capped.has(node.part) and node.style.z_index is some(limit) {
      remarks.push("A browser caps the z-index of {node.part.selector()} at {limit}.")
    }
  }

  Note { remarks, warning: warning(sheet.skipped) }
}

fn warning(skipped: [Text]) -> Text? {
  names = skipped.filter(name => is_risky(name.trim_suffix(in_will_change)))
  if names.is_empty() { return none }
  "On a real page, {series(names)} may change the answer."
}

// `position` and `z-index` are only ever skipped in a `will-change`.
fn is_risky(name: Str) -> Bool {
  risky.any(start => name.starts_with(start))
    or name is "position" | "z-index"
    or (name.strip_prefix("-webkit-") is some(plain) and effect_named(plain) is not none)
}

test "only what can change the real answer is warned of" {
  expect warning(["top", "text-overflow", "content", "--mask"]) is none
  expect warning(["float", "color", "container-type", "mask", "mask-size"])
    == "On a real page, float, container-type, mask and mask-size may change the answer."
}

fn warning_for(declarations: Str) -> Text? { note(sheet.read(".a \{ {declarations} }")).warning }

test "animations, transform-style and content-visibility are warned of, with their longer names" {
  name = each("animation", "animation-delay", "transform-style", "content-visibility")
  expect warning_for("{name}: a; transform-origin: 0; transition: none; --animation: a")
    == "On a real page, {name} may change the answer."
}

test "a will-change is warned of for position and z-index, and not for names like them" {
  expect warning_for("will-change: position-area, Z-Index, opacity, position; position-anchor: --a")
    == "On a real page, z-index (in will-change) and position (in will-change) may change the answer."
  expect warning_for("position: relative; z-index: 1; will-change: top") is none
}

test "an effect with -webkit- before it is skipped and warned of, in a will-change too" {
  name = "-webkit-{each(style.Effect.all).property}"
  declarations = "{name.upper_ascii()}: a; will-change: {name}"
  expect not sheet.read(".a \{ {declarations} }").document.nodes[1].style.is_sealed()
  expect warning_for(declarations)
    == "On a real page, {name} and {name} (in will-change) may change the answer."
}

test "no other prefixed name is" {
  expect warning(["-webkit-transform-origin", "-webkit-position", "-moz-transform", "-webkit-"])
    is none
}
