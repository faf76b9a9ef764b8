import ../model/notation { literal }
import ../model/verdict

fn told(text: Str, a: Part, b: Part) -> List<Text> {
  document = literal(text)
  found = verdict.between(document, a, b) else return []
  ([headline(document, found)] + reasons(document, found)).map(line => line.replace("`", ""))
}

test "a sealed menu is told which declarations sealed it" {
  expect told(
    "0.body 1.header.sticky.opacity 2.menu.absolute.z99 1.banner.relative.z1",
    :menu,
    :banner,
  )
    == [
      ".banner covers .menu.",
      ".menu is sealed inside .header by position: sticky and opacity: 0.99, so its 99 counts for nothing out here.",
      "On the page, .banner at 1 beats .header at auto (0).",
    ]
}

test "an ignored z-index is pointed out" {
  expect told("0.body 1.main.filter 2.banner 2.card.z5", :card, :banner) == [
    ".card is above .banner, though they don’t overlap.",
    ".card isn’t positioned, so its z-index is ignored.",
    "Inside .main, .banner and .card are both in the flow. The tie goes to .card, which comes later in the HTML.",
  ]
}

test "both elements can have an ancestor stand for them" {
  expect told("0.body 1.header.relative 2.menu 1.banner.relative.z0 2.sticker", :menu, :sticker)
    == [
      ".sticker covers .menu.",
      ".menu isn’t positioned, so it’s painted along with .header.",
      ".sticker is sealed inside .banner by z-index: 0, so it goes wherever that goes.",
      "On the page, .header and .banner both count as 0. The tie goes to .banner, which comes later in the HTML.",
    ]
}

test "the flow beats a negative number" {
  expect told("0.body 1.card 2.glow.absolute.z-1", :card, :glow)
    == [".card covers .glow.", "On the page, .card in the flow beats .glow at -1."]
}

test "an element that's painted with the other needs no contest" {
  expect told("0.body 1.card.transform 2.glow.absolute.z-1", :card, :glow)[1]
    == ".glow is sealed inside .card by transform: scale(1). A group’s own box is painted before all of its members, whatever their numbers."
  expect told("0.body 1.card.relative 2.glow", :card, :glow)[1]
    == ".glow isn’t positioned, so it’s painted along with .card, just after it."
  expect told("0.body 1.card", :card, :body)[1]
    == "Everything is painted over body, which is the page itself."
}
