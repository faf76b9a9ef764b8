fn warning_of(properties: [Text]) -> Text? { warning(properties.map(name => Skipped { name })) }

fn warning_for(declarations: Str) -> Text? { note(sheet.read(".a \{ {declarations} }")).warning }

test "only what can change the real answer is warned of" {
  expect warning_of(["top", "text-overflow", "content", "--mask"]) is none
  expect warning_of(["float", "color", "container-type", "mask", "mask-size"])
    == "On a real page, float, container-type, mask and mask-size may change the answer."
}

test "animations, transform-style and content-visibility are warned of, with their longer names" {
  name = each("animation", "animation-delay", "transform-style", "content-visibility")
  expect warning_for("{name}: a; transform-origin: 0; transition: none; --animation: a")
    == "On a real page, {name} may change the answer."
}

test "a will-change is warned of for position and z-index, and not for names like them" {
  expect warning_for("will-change: position-area, Z-Index, opacity, position; position-anchor: --a")
    == "On a real page, z-index (in will-change) and position (in will-change) may change the answer."
  expect warning_for("position: relative; z-index: 1; will-change: top") is none
}

test "an effect with -webkit- before it is skipped and warned of, in a will-change too" {
  name = "-webkit-{each(style.Effect.all).property}"
  declarations = "{name.upper_ascii()}: a; will-change: {name}"
  expect not sheet.read(".a \{ {declarations} }").document.nodes[1].style.is_sealed()
  expect warning_for(declarations)
    == "On a real page, {name} and {name} (in will-change) may change the answer."
}

test "no other prefixed name is" {
  expect warning_of(["-webkit-transform-origin", "-webkit-position", "-moz-transform", "-webkit-"])
    is none
}
