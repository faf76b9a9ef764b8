// What a reader is told about the CSS that they've loaded.
import ./explain { series }
import ../css/sheet { Sheet }

pub data Note { remarks: List<Text> = [], warning: Text? = none }

// These, and any longer names that begin with them, can change what covers what.
const risky: List<Text> = ["display", "float", "overflow", "contain", "mask"]

pub fn note(sheet: Sheet) -> Note {
  var remarks = List<Text>()
  if not sheet.skipped.is_empty() { remarks.push("Skipped {series(sheet.skipped)}.") }
  for node in sheet.document.nodes {
    if sheet.capped.has(node.part) and node.style.z_index is some(limit) {
      remarks.push("A browser caps the z-index of {node.part.selector()} at {limit}.")
    }
  }

  Note { remarks, warning: warning(sheet.skipped) }
}

fn warning(skipped: [Text]) -> Text? {
  names = skipped.filter(name => risky.any(start => name.starts_with(start)))
  if names.is_empty() { return none }
  "On a real page, {series(names)} may change the answer."
}

test "only what can change the real answer is warned of" {
  expect warning(["top", "text-overflow", "content", "--mask"]) is none
  expect warning(["float", "color", "container-type", "mask", "mask-size"])
    == "On a real page, float, container-type, mask and mask-size may change the answer."
}
