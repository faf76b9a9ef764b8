import ./notation { literal }

fn told(text: Str, a: Part, b: Part) -> Text {
  document = literal(text)
  verdict = between(document, a, b) else return "none"
  names = [verdict.upper, verdict.upper_rival, verdict.lower_rival, verdict.arena].map(
    at => document.nodes[at].part.name()
  )
  "{names[0]}: {names[1]} beats {names[2]} in {names[3]}, {verdict.reason.name}"
}

test "a sealed ancestor stands for its members" {
  page = "0.body 1.header.relative.z1 2.nav.filter 3.menu.absolute.z9 1.main 2.banner.relative.z2 3.sticker"
  expect told(page, :menu, :sticker) == "sticker: banner beats header in body, higher_level"
  expect told(page, :sticker, :menu) == "sticker: banner beats header in body, higher_level"
}

test "an ancestor that isn't sealed has no say" {
  expect told("0.body 1.header.relative 2.menu.absolute.z9 1.banner.relative.z2", :menu, :banner)
    == "menu: menu beats banner in body, higher_level"
}

test "a tie is settled inside the nearest group that has both" {
  expect told("0.body 1.main.opacity 2.card.relative.z0 2.banner.filter", :card, :banner)
    == "banner: banner beats card in main, later_in_document"
}

test "a group is under all of its members" {
  expect told("0.body 1.main.opacity 2.card.fixed 3.glow.absolute.z-1", :main, :glow)
    == "glow: card beats main in main, hosted"
}

test "it takes two elements of the page" {
  expect told("0.body 1.menu", :menu, :menu) == "none"
  expect told("0.body 1.menu", :menu, :card) == "none"
}

test "a trail skips ancestors that aren't hosts" {
  document = literal("0.body 1.header.sticky 2.nav.relative 3.menu.absolute 4.chat")
  expect trail(document, 4) == [0, 1, 3, 4]
}
