import test_tabs { css, open_tab }
import ./steps {
  bar_with, compare, deepest, first_fix, headline, is_first_harmless, layers, load,
  load_hidden_drop, paint_order, said_of, shop_layers, text_box,
}

with test_tabs

const instructions = css(".suggestions .instruction")

test "the hidden menu's fixes are listed, gentlest first" {
  tab = open_tab("/")
  expect tab.texts(css(".suggestions li")) == [
    "Remove backdrop-filter from .header Also puts .menu over .sticker, .glow and .chat.",
    "Set z-index: 2 on .header Also puts .menu over .sticker and .glow.",
    "Move .menu to the end of body Also puts .menu over .sticker, .glow and .chat. On a real page, this may move .menu.",
    "Set position: static on .banner Also puts .tooltip over .banner. On a real page, this may move .sticker.",
  ]
}

test "a fix that lowers a group owns up to all that rises over it" {
  tab = open_tab(
    "/?page=0.body+1.glow.absolute+1.banner.relative+1.card.transform+2.tooltip&compare=banner.tooltip"
  )
  expect tab.texts(css(".suggestions li"))
    .has("Remove transform from .card Also puts .glow over .card and .tooltip.")
}

test "every fix that's shown puts the menu on top when it's clicked" {
  tab = open_tab("/")
  tab.click("Show 5 more")
  shown = tab.texts(instructions)
  expect shown.size == 9
  for instruction in shown {
    tab.click(css(".suggestions .instruction", text: instruction))
    expect headline(tab) == ".menu covers .banner."
    expect layers(tab).cut_text("banner").1?.contains("menu") == true
    expect tab.has_text(css(".suggestions h3"), "To put .banner on top")
    tab.click("Undo")
    expect layers(tab) == shop_layers
  }
}

test "a double click makes one fix" {
  tab = open_tab("/")
  tab.double_click(first_fix)
  expect headline(tab) == ".menu covers .banner."
  tab.click("Undo")
  expect tab.is_disabled("Undo")
}

test "the body can't be lifted" {
  tab = open_tab("/")
  tab.type("First element", "body")
  expect tab.count(instructions) == 0 and tab.is_visible("Nothing can go under the page itself.")
}

test "six side effects are listed, and seven are folded" {
  tab = open_tab("/")
  for (last, said) in [
    (7, "Also puts .a over .n1, .n2, .n3, .n4, .n5 and .n6."),
    (8, "7 side effects"),
  ] {
    names = [".a"] + List.filled_by(last, at => ".n{at + 1}")
    load(tab, names.map(name => "{name} \{ position: relative }").join(" "))
    compare(tab, ".a", ".n{last}")
    expect tab.texts(css(".suggestions li"))[0] == "Set z-index: 1 on .a {said}"
  }
}

test "a long list of side effects is folded, and unfolding it doesn't make the fix" {
  set_time_limit(2m)
  tab = open_tab("/")
  load(tab, deepest("n"))
  expect said_of(tab, "Set z-index: 2 on .n1") == "22 side effects"

  place = tab.texts(instructions).find("Set z-index: 2 on .n1") else panic("it's suggested")
  tab.click(css(".suggestions li:nth-child({place + 1}) summary"))
  expect said_of(tab, "Set z-index: 2 on .n1")
    == "22 side effects Also puts {List.filled_by(22, at => ".n{at + 1} over .top").join("; ")}."
  expect headline(tab) == ".top covers .n23."
}

test "a static ancestor is raised by one click, keeps its seal, and comes back by one Undo" {
  tab = open_tab("/")
  load_hidden_drop(tab, bar_with("opacity: .9"))
  expect tab.texts(first_fix) == [
    "Set position: relative and z-index: 2 on .bar Also puts .bar over .promo. On a real page, this may move .drop.",
  ]
  expect not is_first_harmless(tab)

  tab.click("Show 3 more")
  expect tab.texts(instructions)[1..] == [
    "Remove opacity from .bar",
    "Move .drop to the end of body",
    "Set z-index: -1 on .promo",
    "Set position: static on .promo",
    "Move .promo to the end of .bar",
    "Move .bar to the end of .promo",
  ]

  tab.click(first_fix)
  expect paint_order(tab) == "body .promo .bar .drop"
  expect tab.value(text_box)
    .starts_with(".bar \{\n  position: relative;\n  z-index: 2;\n  opacity: .9;\n")

  tab.click("Undo")
  expect paint_order(tab) == "body .bar .drop .promo"
  expect tab.value(text_box).starts_with(".bar \{\n  opacity: .9;\n")
}

test "the shop's card is raised, and that's harmless" {
  tab = open_tab("/")
  compare(tab, ".tooltip", ".banner")
  expect tab.texts(first_fix)
    == ["Set position: relative and z-index: 2 on .card No other overlap changes."]
  expect is_first_harmless(tab)
}

test "a raise takes no notice of the numbers that static elements have" {
  tab = open_tab("/")
  load_hidden_drop(tab, bar_with("opacity: .9; z-index: -5", promo: "opacity: .9; z-index: 50"))
  expect tab.texts(instructions)[0] == "Set position: relative and z-index: 1 on .bar"
}

test "an ancestor whose number is already enough is only given a position" {
  tab = open_tab("/")
  load_hidden_drop(tab, bar_with("opacity: .9; z-index: 7"))
  expect said_of(tab, "Set position: relative on .bar").starts_with("Also puts .bar over .promo.")
  expect not tab.texts(instructions).any(text => text.contains(" and "))
}

test "the hidden element itself may be raised" {
  tab = open_tab("/")
  load(tab, `.note { } .promo { position: relative; z-index: 40 }`)
  expect tab.texts(instructions)[0] == "Set position: relative and z-index: 41 on .note"
  expect is_first_harmless(tab)
}

test "a raise outbids the winner in its own group, and nothing outside it" {
  tab = open_tab("/")
  inside = bar_with("filter: blur(0)", promo: "position: relative; z-index: 3")
  load_hidden_drop(
    tab,
    ".app \{ isolation: isolate; {inside} } .help \{ position: fixed; z-index: 500 }",
  )
  expect tab.texts(instructions)[0] == "Set position: relative and z-index: 4 on .bar"
  tab.click(first_fix)
  expect paint_order(tab) == "body .app .promo .bar .drop .help"
}
