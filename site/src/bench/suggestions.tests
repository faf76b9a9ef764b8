import test_tabs { css, open_tab }
import ./steps { headline, layers, shop_layers }

with test_tabs

const instructions = css(".suggestions .instruction")

test "the hidden menu's fixes are listed, gentlest first" {
  tab = open_tab("/")
  expect tab.texts(css(".suggestions li")) == [
    "Remove backdrop-filter from .header Also puts .menu over .sticker, .glow and .chat.",
    "Set z-index: 2 on .header Also puts .menu over .sticker and .glow.",
    "Move .menu to the end of body Also puts .menu over .sticker, .glow and .chat.",
    "Set position: static on .banner Also puts .tooltip over .banner.",
  ]
}

test "a fix that lowers a group owns up to all that rises over it" {
  tab = open_tab(
    "/?page=0.body+1.glow.absolute+1.banner.relative+1.card.transform+2.tooltip&compare=banner.tooltip"
  )
  expect tab.texts(css(".suggestions li"))
    .has("Remove transform from .card Also puts .glow over .card and .tooltip.")
}

test "every fix that's shown puts the menu on top when it's clicked" {
  tab = open_tab("/")
  tab.click("Show 5 more")
  shown = tab.texts(instructions)
  expect shown.size == 9
  for instruction in shown {
    tab.click(css(".suggestions .instruction", text: instruction))
    expect headline(tab) == ".menu covers .banner."
    expect layers(tab).cut_text("banner").1?.contains("menu") == true
    expect tab.has_text(css(".suggestions h3"), "To put .banner on top")
    tab.click("Undo")
    expect layers(tab) == shop_layers
  }
}

test "a double click makes one fix" {
  tab = open_tab("/")
  tab.double_click(css(".suggestions li:first-child button"))
  expect headline(tab) == ".menu covers .banner."
  tab.click("Undo")
  expect tab.is_disabled("Undo")
}

test "the body can't be lifted" {
  tab = open_tab("/")
  tab.type("First element", "body")
  expect tab.count(instructions) == 0 and tab.is_visible("Nothing can go under the page itself.")
}
