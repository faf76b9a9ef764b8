import ../model/notation { literal }
import ../model/samples { own_sample, sample }

test "a group is a sealed element with members, and takes in all of their boxes" {
  stack = of(literal("0.body 1.header.opacity 2.menu.absolute.z9 2.nav 1.banner.relative.z1"))
  expect stack.layers.map(layer => "{layer.part.name()} {layer.level} {layer.nesting}")
    == ["body  0", "header auto 1", "nav flow 1", "menu 9 1", "banner 1 0"]
  expect stack.groups == [
    Group {
      root: :header,
      top: :menu,
      area: Area { left: -6, top: -6, width: 492, height: 226 },
      nesting: 1,
    },
  ]
}

test "each layer floats well above the last, and all of them fit the picture" (seed: u32) {
  for document in [sample(seed), own_sample(seed)] {
    heights = of(document).layers.map(layer => layer.height)
    expect every at in 1..heights.size {
      heights[at - 1] + 18.9 < heights[at] <= max_reach(heights.size) + 0.001
    }
  }
}

test "each sealed element's case holds just the elements that are inside it" (seed: u32) {
  document = sample(seed)
  stack = of(document)
  parts = stack.layers.map(layer => layer.part)
  var cases = 0
  for at, node in document.nodes {
    later = document.nodes[at + 1..]
    inside = later[..later.find_where(other => other.depth <= node.depth) else later.size]
    if inside.is_empty() or not node.style.is_sealed() { continue }

    cases += 1
    group = stack.groups.first_where(group => group.root == node.part) else panic("it has no case")
    held = parts[(parts.find(group.root) else 0) + 1..=parts.find(group.top) else 0]
    expect held.size == inside.size and inside.all(member => held.has(member.part))
  }

  expect stack.groups.size == cases
}
