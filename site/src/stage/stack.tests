import ../model/notation { literal }
import ../model/samples { sample }

test "a group is a sealed element with members, and takes in all of their boxes" {
  stack = of(literal("0.body 1.header.opacity 2.menu.absolute.z9 2.nav 1.banner.relative.z1"))
  expect stack.layers.map(layer => "{layer.part.name} {layer.level} {layer.nesting}")
    == ["body  0", "header auto 1", "nav flow 1", "menu 9 1", "banner 1 0"]
  expect stack.groups == [
    Group {
      root: :header,
      top: :menu,
      area: Area { left: -6, top: -6, width: 492, height: 226 },
      nesting: 1,
    },
  ]
}

test "each layer floats well above the last, and all of them fit the picture" (seed: u32) {
  heights = of(sample(seed)).layers.map(layer => layer.height)
  expect every at in 1..heights.size { heights[at - 1] + 12.0 < heights[at] <= max_reach + 0.001 }
}
