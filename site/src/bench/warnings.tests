// A fix warns of what it may move on a real page. model/placement.tests has the rule's own cases.
import test_tabs { css, open_tab }
import ./steps {
  bar_with, compare, first_fix, is_first_harmless, load, load_hidden_drop, row, said_of, text_box,
  show_every_fix, visit,
}
import ../model/fixes
import ../model/notation { literal }
import ../model/paint
import ../model/part { Part }
import ../model/samples { sample }
import ../words/advice

with test_tabs

test "a fix warns of the boxes whose anchor it takes away, and of no others" {
  tab = open_tab("/")
  rest = "2.menu.absolute.z9999 2.chat.fixed 1.banner.relative.z1"
  for (header, instruction, moved) in [
    ("transform", "Remove transform from .header", some(".menu and .chat.")),
    ("transform", "Set position: static on .banner", none),
    ("relative.filter", "Remove filter from .header", some(".chat.")),
    ("relative.opacity", "Remove opacity from .header", none),
  ] {
    visit(tab, literal("0.body 1.header.{header} {rest}"), (:menu, :banner))
    expect said_of(tab, instruction).cut_text(" On a real page, this may move ").1 == moved
  }
}

test "a fix that unpins or moves a box names it alone, and doesn't look harmless" {
  tab = open_tab("/")
  visit(tab, literal("0.body 1.header.relative 2.menu.absolute 1.banner.fixed"), (:menu, :banner))
  expect said_of(tab, "Move .header to the end of body")
    == "No other overlap changes. On a real page, this may move .header."
  expect tab.texts(css(".suggestions li")).has(
    "Set position: static on .banner No other overlap changes. On a real page, this may move .banner."
  )
  expect tab.count(css(".suggestions li:has(.clean)"), showing: "Set position: static on .banner")
    == 0
  expect tab.count(css(".suggestions li:has(.clean)"), showing: "Set z-index: 1 on .menu") == 1
}

test "a raise has no warning if the ancestor was already the anchor" {
  tab = open_tab("/")
  load_hidden_drop(tab, bar_with("transform: scale(1)"))
  expect tab.texts(first_fix)
    == ["Set position: relative and z-index: 2 on .bar Also puts .bar over .promo."]
  expect not is_first_harmless(tab)
}

test "removing an effect warns only if it anchored or shifted something" {
  tab = open_tab("/")
  for (style, warning) in [
    ("translate: -50% 0", " On a real page, this may move .bar and .drop."),
    ("will-change: scale", " On a real page, this may move .drop."),
    ("will-change: opacity", ""),
    ("clip-path: circle(0)", ""),
  ] {
    load(tab, bar_with(style))
    expect said_of(tab, "Remove {style.cut(':').0} from .bar")
      == "No other overlap changes.{warning}"
  }
}

test "removing what shifts a box warns of that box, and isn't harmless" {
  set_time_limit(2m)
  tab = open_tab("/")
  for (style, warns) in [
    ("transform: translateX(-50%)", true),
    ("translate: -50% 0", true),
    ("rotate: 45deg", true),
    ("scale: 2", true),
    ("transform: scale(1)", false),
    ("filter: blur(2px)", false),
  ] {
    load(
      tab,
      ".modal \{ position: fixed; z-index: 1 } .bar \{ position: absolute; left: 50%; {style}; .drop \{ position: relative; z-index: 9 } }",
    )
    compare(tab, ".drop", ".modal")
    expect tab.texts(first_fix) == [
      "Remove {style.cut(':').0} from .bar No other overlap changes."
        + if warns { " On a real page, this may move .bar." } else { "" },
    ]
    expect is_first_harmless(tab) == not warns
  }
}

test "a box that's shifted is named before those that it anchored, and the shop's card isn't" {
  tab = open_tab("/")
  compare(tab, ".tooltip", ".banner")
  expect said_of(tab, "Remove transform from .card").ends_with("this may move .tooltip.")

  load_hidden_drop(tab, bar_with("transform: translateX(-50%)"))
  expect said_of(tab, "Remove transform from .bar")
    == "No other overlap changes. On a real page, this may move .bar and .drop."
}

test "an effect that's ticked again has the usual value, so its own box is no longer named" {
  tab = open_tab("/")
  load_hidden_drop(tab, bar_with("scale: 2", drop: "position: fixed; z-index: 9"))
  expect said_of(tab, "Remove scale from .bar")
    == "No other overlap changes. On a real page, this may move .bar and .drop."

  tab.click(row("class-bar"))
  tab.click("scale")
  tab.click("scale")
  expect tab.value(text_box).starts_with(".bar \{\n  scale: 1;\n")
  expect said_of(tab, "Remove scale from .bar")
    == "No other overlap changes. On a real page, this may move .drop."
}

test "each fix is drawn with its warning, and looks harmless only if it has nothing to own up to" {
  set_time_limit(2m)
  tab = open_tab("/")
  for seed in 0..12 {
    document = sample(u32(seed))
    pair: (Part, Part) = if paint.covers(document, :menu, :banner) {
      (:banner, :menu)
    } else {
      (:menu, :banner)
    }

    visit(tab, document, pair)
    show_every_fix(tab)
    shown = tab.texts(css(".suggestions li > button"))
    expect shown.map(text => text.cut_text(" On a real page").1.map(rest => "On a real page{rest}"))
      == fixes.to_lift(document, pair.0, pair.1).map(fix => advice.warning(fix.warned_of))
    expect tab.texts(css(".suggestions li:has(.clean)"))
      == shown.filter(text => text.ends_with("No other overlap changes."))
  }
}
