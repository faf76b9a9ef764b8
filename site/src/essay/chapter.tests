import test_tabs { BrowserTab, css, open_tab, wait }
import ../stage/pictures { drawn }

with test_tabs

fn predict(tab: BrowserTab, chapter: Str, name: Str) {
  tab.click(css("#{chapter} .choices button", text: name))
}

test "nothing gives the answer away before the prediction" {
  tab = open_tab("/")
  answers = css("#ties :is(.layer, .label, .explanation, .moral)")
  expect tab.count(answers) == 0
  predict(tab, "ties", ".banner")
  expect tab.count(answers) > 0 and tab.count(css("#ties .choices")) == 0
  expect tab.texts(css("#ties p.mark")) == ["Right. You predicted .banner."]
}

test "a wrong prediction is corrected and explained, and then the page tilts" {
  tab = open_tab("/")
  predict(tab, "ties", ".menu")
  expect tab.texts(css("#ties p.mark")) == ["Not quite. You predicted .menu, and it was .banner."]
  expect tab.texts(css("#ties p.headline")) == [".banner covers .menu."]
  expect tab.texts(css("#ties .rival")) == [".banner auto", ".menu auto"]
  expect tab.value(css("#ties .tilt input")) == "0"
  wait(2s)
  expect tab.value(css("#ties .tilt input")) == "100"
  expect tab.texts(css("#ties .label.compared")) == [".menu auto", ".banner auto"]
}

fn flip(tab: BrowserTab, chapter: Str, label: Str) {
  tab.click(css("#{chapter} .switches label", text: label))
}

// The element that the headline puts on top. The picture has to agree.
fn top(tab: BrowserTab, chapter: Str) -> Text {
  names = tab.texts(css("#{chapter} p.headline .name"))
  order = drawn(tab, "#{chapter}").words().map(name => ".{name}")
  expect order.filter(name => names.has(name)) == names.reversed()
  names[0]
}

test "ties: a number or a later place wins, and equal numbers tie again" {
  tab = open_tab("/")
  predict(tab, "ties", ".banner")
  flip(tab, "ties", ".menu z-index: 1")
  expect top(tab, "ties") == ".menu"
  flip(tab, "ties", ".banner z-index: 1")
  expect top(tab, "ties") == ".banner"
  flip(tab, "ties", ".header last in the HTML")
  expect top(tab, "ties") == ".menu"
  expect tab.texts(css("#ties p.mark")) == ["Right. You predicted .banner."]
  flip(tab, "ties", ".header last in the HTML")
  expect top(tab, "ties") == ".banner"
}

test "position: the banner's 999 wakes up, and 1000 beats it" {
  tab = open_tab("/")
  predict(tab, "position", ".menu")
  expect top(tab, "position") == ".menu"
  flip(tab, "position", ".banner position: relative")
  expect top(tab, "position") == ".banner"
  flip(tab, "position", ".menu z-index: 1000")
  expect top(tab, "position") == ".menu"
}

test "seal: each switch seals the header, and the menu gets out when they're all off" {
  tab = open_tab("/")
  predict(tab, "seal", ".menu")
  expect tab.texts(css("#seal .trail li"))
    == ["body", ".banner 1", "body", ".header auto", ".menu 9999"]
  expect tab.texts(css("#seal .unheard")) == [".menu 9999"]
  flip(tab, "seal", ".header opacity: 0.99")

  labels = tab.texts(css("#seal .switches label"))
  expect labels.size == 5
  for label in labels {
    expect top(tab, "seal") == ".menu" and tab.count(css("#seal [data-group]")) == 0
    flip(tab, "seal", label)
    expect top(tab, "seal") == ".banner" and tab.count(css("#seal [data-group]")) == 1
    expect tab.has_text(css("#seal .source"), label.replace(".header ", ""))
    flip(tab, "seal", label)
  }
}

test "versions: 3.1 beats 2.9999, until the banner lets its sticker go" {
  tab = open_tab("/")
  predict(tab, "versions", ".sticker")
  expect tab.texts(css("#versions .rival")) == [".header 3", ".banner 2"]
  flip(tab, "versions", ".banner z-index: 2")
  expect tab.texts(css("#versions .rival")) == [".sticker 9999", ".header 3"]
}

test "negative: the glow falls to the floor of whichever group it's in" {
  tab = open_tab("/")
  predict(tab, "negative", ".card")
  names = css("#negative .label")
  expect tab.texts(names) == ["body", ".header flow", ".main flow", ".card auto", ".glow -1"]
  flip(tab, "negative", ".card transform: scale(1)")
  expect tab.texts(names) == ["body", ".glow -1", ".header flow", ".main flow", ".card auto"]
  flip(tab, "negative", ".main isolation: isolate")
  expect tab.texts(names) == ["body", ".header flow", ".main auto", ".glow -1", ".card auto"]
}

test "moving: dragging the tooltip to another parent frees it" {
  tab = open_tab("/")
  predict(tab, "moving", ".tooltip")
  expect top(tab, "moving") == ".banner"
  tab.drag(css("#moving .element[data-part=tooltip]"), css("#moving .element[data-part=body]"))
  expect top(tab, "moving") == ".tooltip"
  expect tab.texts(css("#moving .element .name"))
    == ["body", ".header", ".main", ".banner", ".card", ".tooltip"]
}

test "moving: the keys do it too, and a parent can't be dropped in its own child" {
  tab = open_tab("/")
  predict(tab, "moving", ".tooltip")
  before = tab.texts(css("#moving .source"))
  tab.drag(css("#moving .element[data-part=main]"), css("#moving .element[data-part=card]"))
  expect tab.texts(css("#moving .source")) == before

  tab.click(css("#moving .element[data-part=tooltip]"))
  tab.press("alt+shift+left")
  expect top(tab, "moving") == ".tooltip"
}
