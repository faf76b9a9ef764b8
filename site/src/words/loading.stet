// What a reader is told about the CSS that they've loaded.
import ./explain { series }
import ../css/sheet { Sheet }
import ../css/values { Skipped }
import ../model/style { effect_named }

pub data Note { remarks: List<Text> = [], warning: Text? = none }

// These, and any longer names that begin with them, can change what covers what.
const risky: List<Text> = [
  "display", "float", "overflow", "contain", "mask", "animation", "transform-style",
  "content-visibility",
]

pub fn note(sheet: Sheet) -> Note {
  var remarks = List<Text>()
  if not sheet.skipped.is_empty() { remarks.push("Skipped {series(sheet.skipped.map(label))}.") }
  for node in sheet.document.nodes {
    if sheet.capped.has(node.part) and node.style.z_index is some(limit) {
      remarks.push("A browser caps the z-index of {node.part.selector()} at {limit}.")
    }
  }

  Note { remarks, warning: warning(sheet.skipped) }
}

fn label(skipped: Skipped) -> Text {
  if skipped.is_in_will_change { "{skipped.name} (in will-change)" } else { skipped.name }
}

fn warning(skipped: [Skipped]) -> Text? {
  names = skipped.filter(one => is_risky(one.name)).map(label)
  if names.is_empty() { return none }
  "On a real page, {series(names)} may change the answer."
}

// `position` and `z-index` are only ever skipped in a `will-change`.
fn is_risky(name: Str) -> Bool {
  risky.any(start => name.starts_with(start))
    or name is "position" | "z-index"
    or (name.strip_prefix("-webkit-") is some(plain) and effect_named(plain) is not none)
}
