import ./notation { literal }
import ./samples { own_sample }

test "the shop's elements keep their spots, until there's another name among them" {
  shop = literal("0.body 1.menu 1.banner 1.card")
  expect overlap(shop, :menu, :banner) == Area { left: 244, top: 76, width: 132, height: 92 }
  expect overlap(shop, :menu, :card) is none
  expect overlap(literal("0.body 1.menu 1.tag-main 1.card"), :menu, :card) is not none
}

test "each plain box has a spot of its own on the page, which a move doesn't change" (seed: u32) {
  document = own_sample(seed)
  parts = document.parts()
  moved = document.after(:move(parts[1], :body, none)) else panic("it can be moved")
  areas = parts.map(part => area(document, part))
  expect areas == parts.map(part => area(moved, part))
  expect areas.all(
    box => box.joined(page_area) == page_area and areas.count(other => other == box) == 1
  )
}
