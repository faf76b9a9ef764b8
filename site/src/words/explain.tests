import ../model/notation { literal }
import ../model/paint
import ../model/samples { sample }
import ../model/style { Effect, Style }
import ../model/verdict

fn told(text: Str, a: Part, b: Part) -> List<Text> {
  document = literal(text)
  found = verdict.between(document, a, b) else return []
  ([headline(document, found)] + reasons(document, found)).map(line => line.replace("`", ""))
}

test "a sealed menu is told which declarations sealed it" {
  expect told(
    "0.body 1.header.sticky.opacity 2.menu.absolute.z99 1.banner.relative.z1",
    :menu,
    :banner,
  )
    == [
      ".banner covers .menu.",
      ".menu is sealed inside .header by position: sticky and opacity: 0.99, so its 99 counts for nothing out here.",
      "On the page, .banner at 1 beats .header at auto (0).",
    ]
}

test "three seals read as a list" {
  page = "0.body 1.header.sticky.z1.opacity 2.menu.absolute.z9999 1.banner.relative.z2"
  expect told(page, :menu, :banner)[1]
    == ".menu is sealed inside .header by position: sticky, z-index: 1 and opacity: 0.99, so its 9999 counts for nothing out here."
}

test "an ignored z-index is pointed out" {
  expect told("0.body 1.main.filter 2.banner 2.card.z5", :card, :banner) == [
    ".card is above .banner, though they don’t overlap.",
    ".card isn’t positioned, so its z-index is ignored.",
    "Inside .main, .banner and .card are both in the flow. The tie goes to .card, which comes later in the HTML.",
  ]
}

test "both elements can have an ancestor stand for them" {
  expect told("0.body 1.header.relative 2.menu 1.banner.relative.z0 2.sticker", :menu, :sticker)
    == [
      ".sticker covers .menu.",
      ".menu isn’t positioned, so it’s painted along with .header.",
      ".sticker is sealed inside .banner by z-index: 0, so it goes wherever that goes.",
      "On the page, .header and .banner both count as 0. The tie goes to .banner, which comes later in the HTML.",
    ]
}

test "the flow beats a negative number" {
  expect told("0.body 1.card 2.glow.absolute.z-1", :card, :glow)
    == [".card covers .glow.", "On the page, .card in the flow beats .glow at -1."]
}

test "an element that's painted with the other needs no contest" {
  expect told("0.body 1.card.transform 2.glow.absolute.z-1", :card, :glow)[1]
    == ".glow is sealed inside .card by transform: scale(1). A group’s own box is painted before all of its members, whatever their numbers."
  expect told("0.body 1.card.relative 2.glow", :card, :glow)[1]
    == ".glow isn’t positioned, so it’s painted along with .card, and over it."
  expect told("0.body 1.card", :card, :body)[1]
    == "Everything is painted over body, which is the page itself."
}

test "negative numbers keep their sign, and a tie says which number it's at" {
  page = "0.body 1.header.relative.z-3 2.menu.absolute.z-7 1.banner.relative.z-3"
  expect told(page, :menu, :banner) == [
    ".banner covers .menu.",
    ".menu is sealed inside .header by z-index: -3, so its -7 counts for nothing out here.",
    "On the page, .header and .banner both count as -3. The tie goes to .banner, which comes later in the HTML.",
  ]
}

test "a static element that's sealed counts as auto, whatever its number" {
  expect told("0.body 1.menu.z50.opacity 1.banner.relative.z1", :menu, :banner) == [
    ".banner covers .menu.",
    ".menu isn’t positioned, so its z-index is ignored.",
    "On the page, .banner at 1 beats .menu at auto (0).",
  ]
}

test "a number that's ignored anyway isn't blamed on the seal round it" {
  expect told("0.body 1.header.opacity 2.menu.z9999 1.banner.relative.z1", :menu, :banner) == [
    ".banner covers .menu.",
    ".menu isn’t positioned, so its z-index is ignored.",
    ".menu is sealed inside .header by opacity: 0.99, so it goes wherever that goes.",
    "On the page, .banner at 1 beats .header at auto (0).",
  ]
}

test "an element isn't said to come just after its host when another comes between" {
  expect told("0.body 1.card.relative 2.glow 2.tooltip", :card, :tooltip)[1]
    == ".tooltip isn’t positioned, so it’s painted along with .card, and over it."
}

test "the headline starts with what's painted later, and the story ends with the rivals" (
  seed: u32,
) {
  document = sample(seed)
  names = document.nodes.map(node => name(node.part))
  order = paint.order(document)
  for place, upper in order {
    for lower in order[..place] {
      found = verdict.between(document, document.nodes[lower].part, document.nodes[upper].part)
        else panic("two elements get a verdict")
      expect headline(document, found).starts_with(names[upper])

      (winner, loser) = (names[found.upper_rival], names[found.lower_rival])
      ending = reasons(document, found).last() else ""
      expect match found.reason {
        :higher_level => ending.contains(", {winner} ") and ending.contains(" beats {loser} ")
        :later_in_document =>
          ending.contains(", {loser} and ") and ending.contains("goes to {winner}")
        :hosted => ending.contains(loser)
      }
    }
  }
}

// The elements that a sentence names, as indexes, in the order that it names them.
fn named_in(document: Document, sentence: Str) -> List<Size> {
  sentence.split('`')
    .list()
    .filter_map(piece => document.nodes.find_where(node => node.part.selector() == piece))
}

// Whatever a sentence says of the first element that it names has to be so.
fn expect_it_to_be_true(document: Document, sentence: Str) {
  named = named_in(document, sentence)
  style = document.nodes[named[0]].style
  if sentence.contains("isn’t positioned") { expect style.position == :static }
  if sentence.contains("is ignored") { expect style.z_index is not none }
  if sentence.cut_text("so its ").1?.strip_suffix(" counts for nothing out here.") is some(number) {
    expect style.position != :static and style.z_index == number.to_int()
  }

  if sentence.contains("is sealed inside") or sentence.contains("painted along with") {
    (inner, outer) = (named[0], named[1])
    expect inner != outer and document.is_within(inner, outer)
    expect document.nodes[outer].style.is_sealed() == sentence.contains("is sealed inside")

    order = paint.order(document)
    distance = (order.find(inner) else 0) - (order.find(outer) else 0)
    expect if sentence.contains("just after") { distance == 1 } else { distance > 0 }
  }
}

test "each sentence is true of the page, and a contest points out each ignored number once" (
  seed: u32,
) {
  document = sample(seed)
  for at, first in document.nodes {
    for second in document.nodes[..at] {
      found = verdict.between(document, first.part, second.part) else panic("they get a verdict")
      story = reasons(document, found)
      for sentence in story { expect_it_to_be_true(document, sentence) }
      if found.reason == :hosted { continue }

      involved = [found.upper, found.upper_rival, found.lower, found.lower_rival]
      for index, node in document.nodes {
        is_ignored = node.style.position == :static and node.style.z_index is not none
        expect story.count(line => line.starts_with(name(node.part)) and line.contains("ignored"))
          == if is_ignored and involved.has(index) { 1 } else { 0 }
      }
    }
  }
}

test "any number of seals are parted by commas, but for the last two" (drawn: Style) {
  // An element has each effect only once.
  style = Style { ..drawn, effects: Effect.all.filter_map(effect => drawn.applied(effect)) }
  group = Node { depth: 1, part: :header, style }
  document = Document.of([Node { depth: 0, part: :body }, group, Node { depth: 2, part: :menu }])
    else panic("it's a tree")
  found = verdict.between(document, :menu, :header) else panic("they get a verdict")
  sentence = reasons(document, found)[0]
  seals = style.seals()
  for at, seal in seals {
    lead = if at == 0 { " by " } else if at < seals.size - 1 { "`, " } else { "` and " }
    expect sentence.contains("{lead}{code(seal)}")
  }
}
