// Which names are warned of is tested in words/loading.tests.
import test_tabs { css, open_tab }
import ./steps { bar_page, bar_with, headline, load, note, paint_order }

with test_tabs

test "the note lists what was skipped, and warns of what may change the real answer" {
  tab = open_tab("/")
  load(tab, bar_with("color: red; display: flex; overflow-y: auto"))
  expect headline(tab) == ".drop covers .promo."
  expect note(tab) == [
    "Skipped color, display and overflow-y.",
    "On a real page, display and overflow-y may change the answer.",
  ]
}

test "the note goes with its page at Start over, and comes back with it at Undo" {
  tab = open_tab("/")
  load(tab, bar_page)
  tab.click("Start over")
  expect note(tab).is_empty()
  tab.click("Undo")
  expect note(tab) == ["Skipped display.", "On a real page, display may change the answer."]
}

test "a name is listed once as a property and once in a will-change, and the warning comes last" {
  tab = open_tab("/")
  load(
    tab,
    `.a { top: 0; will-change: top, display; display: flex; will-change: top, } .b { will-change: TOP; z-index: 99999999999 }`,
  )
  expect note(tab) == [
    "Skipped top, top (in will-change), display (in will-change), display and will-change.",
    "A browser caps the z-index of .b at 2147483647.",
    "On a real page, display (in will-change) and display may change the answer.",
  ]
}

test "a prefixed effect, an animation and will-change: position are warned of, and don't seal" {
  tab = open_tab("/")
  load(
    tab,
    `.a { -webkit-transform: translateZ(0); -webkit-font-smoothing: auto; animation-name: fade; will-change: position, top }`,
  )
  expect tab.texts(css("#workbench .trail.won li")) == ["body", ".a flow"]
  expect note(tab) == [
    "Skipped -webkit-transform, -webkit-font-smoothing, animation-name, position (in will-change) and top (in will-change).",
    "On a real page, -webkit-transform, animation-name and position (in will-change) may change the answer.",
  ]
}

test "a will-change that a browser drops is skipped, and the browser agrees" {
  set_time_limit(2m)
  tab = open_tab("/")
  for value in [
    "transform,", "auto, transform", "transform, None", "transform, 3px", "transform opacity",
  ] {
    load(tab, bar_with("will-change: {value}"))
    expect paint_order(tab) == "body .bar .promo .drop" and note(tab) == ["Skipped will-change."]
    if tab.is_visible("Check with my browser") { tab.click("Check with my browser") }
    expect tab.is_visible("Your browser stacked real elements in exactly this order.")
  }
}

test "an earlier will-change still counts after one that's dropped" {
  tab = open_tab("/")
  for (style, remark) in [
    ("will-change: transform; will-change: top,", "Skipped will-change."),
    ("will-change: transform, top", "Skipped top (in will-change)."),
  ] {
    load(tab, bar_with(style))
    expect paint_order(tab) == "body .bar .drop .promo" and note(tab) == [remark]
  }
}
