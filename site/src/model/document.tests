import ./part { shop_parts }
import ./notation { literal }
import ./samples { ShopPart, sample, small_sample }

const shop = literal("0.body 1.header 2.nav 3.menu.absolute 1.main 2.banner 2.card")

fn after(change: Change) -> Text? { notation.write(try shop.after(change)) }

fn parent_of(document: Document, part: Part) -> Part? {
  at = try document.find(part)
  if at == 0 { none } else { document.nodes[document.parent(at)].part }
}

test "a style changes on one element" {
  expect after(:set_z_index(:menu, 9))
    == "0.body 1.header 2.nav 3.menu.absolute.z9 1.main 2.banner 2.card"
  expect after(:set_position(:menu, :static))
    == "0.body 1.header 2.nav 3.menu 1.main 2.banner 2.card"
  expect after(:set_effect(:main, :filter, true))
    == "0.body 1.header 2.nav 3.menu.absolute 1.main.filter 2.banner 2.card"
}

test "a raise sets a position and replaces a z-index, and leaves all else" {
  before = literal("0.body 1.header.z-5.opacity~_2E9 2.menu.absolute.z9 1.banner.z3")
  expect before.after(:raise(:header, 2))
    == literal("0.body 1.header.relative.z2.opacity~_2E9 2.menu.absolute.z9 1.banner.z3")
  expect before.after(:raise(:body, 2)) is none
}

test "an element moves with all that it holds" {
  expect after(:move(:nav, :body, none))
    == "0.body 1.header 1.main 2.banner 2.card 1.nav 2.menu.absolute"
  expect after(:move(:nav, :main, :card))
    == "0.body 1.header 1.main 2.banner 2.nav 3.menu.absolute 2.card"
  expect after(:move(:main, :menu, none))
    == "0.body 1.header 2.nav 3.menu.absolute 4.main 5.banner 5.card"
  expect after(:move(:card, :main, :banner))
    == "0.body 1.header 2.nav 3.menu.absolute 1.main 2.card 2.banner"
}

test "a change that makes no sense is refused" {
  expect after(:move(:header, :menu, none)) is none
  expect after(:move(:header, :header, none)) is none
  expect after(:move(:menu, :main, :nav)) is none
  expect after(:move(:chat, :main, none)) is none
  expect after(:set_z_index(:body, 1)) is none
}

test "a move gives one element a new parent, and loses nothing" (
  seed: u32,
  part: ShopPart,
  parent: ShopPart,
) {
  before = sample(seed)
  is_impossible = before.is_within(before.find(parent) else 0, before.find(part) else 0)
  moved = before.after(:move(part, parent, none))
  expect (moved is none) == is_impossible

  document = moved else return
  for other in shop_parts {
    expect document.style_of(other) == before.style_of(other)
    expect parent_of(document, other)
      == if other == part { some(parent) } else { parent_of(before, other) }
  }
}

// A page as the DOM keeps it: each element's children, in order.
fn children_in(document: Document) -> Map<Part, List<Part>> {
  var children = Map<Part, List<Part>>(), open = List<Part>()
  for node in document.nodes {
    open.truncate(node.depth)
    if open.last() is some(parent) { children.get_or_insert(parent, []).push(node.part) }
    open.push(node.part)
  }

  children
}

// What the DOM's insertBefore does, or none where it would throw.
fn insert_before(document: Document, part: Part, parent: Part, next: Part?) -> List<Node>? {
  if document.find(part) is none or document.find(parent) is none { return none }

  var children = children_in(document)
  if outline(document, children, part, 0).any(node => node.part == parent) { return none }
  if next is some(sibling) and not children.get_or_insert(parent, []).has(sibling) { return none }
  if next == part { return document.nodes }

  for _, edit siblings in children { siblings.retain(other => other != part) }
  edit siblings = children.get_or_insert(parent, [])
  siblings.insert(siblings.find_where(other => other == next) else siblings.size, part)
  outline(document, children, :body, 0)
}

fn outline(
  document: Document,
  children: Map<Part, List<Part>>,
  part: Part,
  depth: u8,
) -> List<Node> {
  var nodes: List<Node> = [Node { depth, part, style: document.style_of(part) else Style {} }]
  for child in children.get(part) else [] {
    nodes.extend(outline(document, children, child, depth + 1))
  }

  nodes
}

test "every move, to the end or to just before a sibling, is the DOM's insertBefore" (
  seed: u32,
  part: ShopPart,
) {
  places: List<Part?> = [none] + shop_parts.map(sibling => some(sibling))
  for document in [sample(seed), small_sample(seed)] {
    for parent in shop_parts {
      for next in places {
        expect document.after(:move(part, parent, next))?.nodes
          == insert_before(document, part, parent, next)
      }
    }
  }
}
