import ./notation { literal }
import ./samples { own_sample, sample, small_sample }

fn painted(text: Str) -> Text {
  document = literal(text)
  order(document).map(at => document.nodes[at].part.name()).join(" ")
}

test "no number lifts a menu out of a sealed header" {
  expect painted("0.body 1.header 2.menu.absolute.z9 1.banner.relative.z1")
    == "body header banner menu"
  expect painted("0.body 1.header.opacity 2.menu.absolute.z2147483647 1.banner.relative.z1")
    == "body header menu banner"
}

test "two effects seal just as one does" {
  expect painted("0.body 1.header.opacity.filter 2.menu.absolute.z9 1.banner.relative.z1")
    == "body header menu banner"
}

test "negative numbers go under the flow, but not under their group" {
  expect painted("0.body 1.main 2.card.relative 3.glow.absolute.z-1") == "body glow main card"
  expect painted("0.body 1.main 2.card.transform 3.glow.absolute.z-1") == "body main card glow"
}

test "auto, zero and an effect all tie" {
  expect painted("0.body 1.card.relative.z0 1.chat.filter 1.menu.absolute 1.main")
    == "body main card chat menu"
}

test "an element in the flow travels with its positioned ancestor" {
  expect painted("0.body 1.header.relative 2.menu.absolute 2.nav 1.main")
    == "body main header nav menu"
}

test "a page with only a body has one layer" { expect painted("0.body") == "body" }

// Appendix E, step by step. It shares no idea of hosts, levels or seals with the code.
fn paint_context(document: Document, root: Size) -> List<Size> {
  layers = layers_in(document, root).sorted_by(at => z_index_of(document, at))
  var stack: List<Size> = [root]
  for at in layers.filter(at => z_index_of(document, at) < 0) {
    stack.extend(paint_context(document, at))
  }

  stack.extend(flow_in(document, root))
  for at in layers.filter(at => z_index_of(document, at) >= 0) {
    stack.extend(
      if makes_context(document, at) {
        paint_context(document, at)
      } else {
        [at] + flow_in(document, at)
      }
    )
  }

  stack
}

fn children(document: Document, parent: Size) -> List<Size> {
  var found = List<Size>()
  for at in parent + 1..document.nodes.size {
    if document.nodes[at].depth <= document.nodes[parent].depth { break }
    if document.nodes[at].depth == document.nodes[parent].depth + 1 { found.push(at) }
  }

  found
}

fn is_positioned(document: Document, at: Size) -> Bool {
  document.nodes[at].style.position != :static
}

fn makes_context(document: Document, at: Size) -> Bool {
  style = document.nodes[at].style
  style.effects.size > 0
    or style.position is :fixed | :sticky
    or (is_positioned(document, at) and style.z_index is not none)
}

fn z_index_of(document: Document, at: Size) -> Int {
  if is_positioned(document, at) { document.nodes[at].style.z_index else 0 } else { 0 }
}

fn flow_in(document: Document, parent: Size) -> List<Size> {
  var found = List<Size>()
  for at in children(document, parent) {
    if is_positioned(document, at) or makes_context(document, at) { continue }
    found.push(at)
    found.extend(flow_in(document, at))
  }

  found
}

fn layers_in(document: Document, parent: Size) -> List<Size> {
  var found = List<Size>()
  for at in children(document, parent) {
    if is_positioned(document, at) or makes_context(document, at) { found.push(at) }
    if not makes_context(document, at) { found.extend(layers_in(document, at)) }
  }

  found
}

test "the order is the one that the CSS specification's steps give" (seed: u32) {
  for document in [sample(seed), small_sample(seed), own_sample(seed)] {
    expect order(document) == paint_context(document, 0)
  }
}
