import ./notation { literal }
import ./samples { sample }

const shop = literal("0.body 1.header 2.nav 3.menu.absolute 1.main 2.banner 2.card")

fn after(change: Change) -> Text? { notation.write(try shop.after(change)) }

fn parent_of(document: Document, part: Part) -> Part? {
  at = try document.find(part)
  if at == 0 { none } else { document.nodes[document.parent(at)].part }
}

test "a style changes on one element" {
  expect after(:set_z_index(:menu, 9))
    == "0.body 1.header 2.nav 3.menu.absolute.z9 1.main 2.banner 2.card"
  expect after(:set_position(:menu, :static))
    == "0.body 1.header 2.nav 3.menu 1.main 2.banner 2.card"
  expect after(:set_effect(:main, :filter, true))
    == "0.body 1.header 2.nav 3.menu.absolute 1.main.filter 2.banner 2.card"
}

test "an element moves with all that it holds" {
  expect after(:move(:nav, :body, none))
    == "0.body 1.header 1.main 2.banner 2.card 1.nav 2.menu.absolute"
  expect after(:move(:nav, :main, :card))
    == "0.body 1.header 1.main 2.banner 2.nav 3.menu.absolute 2.card"
  expect after(:move(:main, :menu, none))
    == "0.body 1.header 2.nav 3.menu.absolute 4.main 5.banner 5.card"
  expect after(:move(:card, :main, :banner))
    == "0.body 1.header 2.nav 3.menu.absolute 1.main 2.card 2.banner"
}

test "a change that makes no sense is refused" {
  expect after(:move(:header, :menu, none)) is none
  expect after(:move(:header, :header, none)) is none
  expect after(:move(:menu, :main, :nav)) is none
  expect after(:move(:chat, :main, none)) is none
  expect after(:set_z_index(:body, 1)) is none
}

test "a move gives one element a new parent, and loses nothing" (
  seed: u32,
  part: Part,
  parent: Part,
) {
  before = sample(seed)
  is_impossible = before.is_within(before.find(parent) else 0, before.find(part) else 0)
  moved = before.after(:move(part, parent, none))
  expect (moved is none) == is_impossible

  document = moved else return
  for other in Part.all {
    expect document.style_of(other) == before.style_of(other)
    expect parent_of(document, other)
      == if other == part { some(parent) } else { parent_of(before, other) }
  }
}
