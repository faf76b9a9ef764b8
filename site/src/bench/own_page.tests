import test_tabs { BrowserTab, css, open_tab, wait }
import ./steps {
  bar_page, bar_with, bring_back, compare, compared, first_fix, send_to_a_friend, headline, layers,
  load, paint_order, paste_over, row, said_of, shop_layers, shop_spots_notice, text_box,
  under_the_picture, write,
}

with test_tabs

const reasons = css("#workbench .reasons")
const alert = css(".own-page [role=alert]")

fn note(tab: BrowserTab) -> List<Text> { tab.texts(css(".load-note p")) }

test "a reader's page is explained and fixed in their names, and two Undos bring back the shop" {
  tab = open_tab("/")
  load(
    tab,
    [
      `.site-header { position: sticky; top: 0; background: white;`,
      `  #account-menu { position: absolute; z-index: 9999 !important; z-index: 5 }`,
      `}`,
      `main { opacity: 1; transform: none; /* z-index: 3; } */`,
      `  .hero { position: relative; z-index: 2 }`,
      `}`,
    ].join("\n"),
  )
  expect paint_order(tab) == "body main .site-header #account-menu .hero"
  expect compared(tab) == "main .hero" and note(tab) == ["Skipped top and background."]

  tab.type("First element", "#account-menu")
  expect tab.has_text(
    reasons,
    "#account-menu is sealed inside .site-header by position: sticky, so its 9999 counts for nothing",
  )
  expect said_of(tab, "Set z-index: 3 on .site-header") == "Also puts .site-header over .hero."
  tab.click(css(".instruction", text: "Set z-index: 3 on .site-header"))
  expect tab.value(text_box).starts_with(".site-header \{\n  position: sticky;\n  z-index: 3;\n")
  expect note(tab).size == 1

  tab.click("Undo")
  tab.click("Undo")
  expect layers(tab) == shop_layers and tab.is_disabled("Undo") and note(tab).is_empty()
  expect tab.value(text_box).starts_with(".header \{") and compared(tab) == ".menu .banner"
  tab.click("Redo")
  expect note(tab) == ["Skipped top and background."]
}

test "a value seals just when it does in the browser" {
  set_time_limit(2m)
  tab = open_tab("/")
  open = [
    "opacity: 100%",
    "opacity: 1.5",
    "opacity: .5; opacity: 1",
    "TRANSFORM: None",
    "mix-blend-mode: normal",
    "will-change: scroll-position",
  ]
  sealing = [
    "opacity: .5",
    "scale: 1",
    "translate: -900px 0",
    "clip-path: circle(0)",
    "will-change: top, opacity",
  ]
  for style in open[..] + sealing {
    load(tab, bar_with(style))
    expect headline(tab)
      == if open.has(style) { ".drop covers .promo." } else { ".promo covers .drop." }
    expect tab.has_text(reasons, ".drop is sealed inside .bar by scale: 1,")
      == (style == "scale: 1")

    // The answer stays while the page is the same.
    if tab.is_visible("Check with my browser") { tab.click("Check with my browser") }
    expect tab.is_visible("Your browser stacked real elements in exactly this order.")
  }
}

test "removing an effect warns only if it anchored or shifted something" {
  tab = open_tab("/")
  for (style, warning) in [
    ("translate: -50% 0", " On a real page, this may move .bar and .drop."),
    ("will-change: scale", " On a real page, this may move .drop."),
    ("will-change: opacity", ""),
    ("clip-path: circle(0)", ""),
  ] {
    load(tab, bar_with(style))
    expect said_of(tab, "Remove {style.cut(':').0} from .bar")
      == "No other overlap changes.{warning}"
  }
}

test "the note lists what was skipped, and warns of what may change the real answer" {
  tab = open_tab("/")
  load(tab, bar_with("color: red; display: flex; overflow-y: auto"))
  expect headline(tab) == ".drop covers .promo."
  expect note(tab) == [
    "Skipped color, display and overflow-y.",
    "On a real page, display and overflow-y may change the answer.",
  ]
}

test "a prefixed effect, an animation and will-change: position are warned of, and don't seal" {
  tab = open_tab("/")
  load(
    tab,
    `.a { -webkit-transform: translateZ(0); -webkit-font-smoothing: auto; animation-name: fade; will-change: position, top }`,
  )
  expect tab.texts(css("#workbench .trail.won li")) == ["body", ".a flow"]
  expect note(tab) == [
    "Skipped -webkit-transform, -webkit-font-smoothing, animation-name, position (in will-change) and top (in will-change).",
    "On a real page, -webkit-transform, animation-name and position (in will-change) may change the answer.",
  ]
}

test "a refusal gives its line, and leaves the text and the workbench as they were" {
  set_time_limit(2m)
  tab = open_tab("/")
  lines = [
    `.a { }`,
    `.b .c { }`,
    `.b:hover { }`,
    `body { }`,
    `@media print { }`,
    `.b { z-index: 1.5 }`,
    `.b { filter: var(--blur) }`,
    `.b { position: inherit }`,
    `.b {`,
  ]
  for text in lines.map(line => ".a \{ }\n{line}") + [""] {
    load(tab, text)
    expect tab.texts(alert)[0].starts_with(if text == "" { "Line 1: " } else { "Line 2: " })
    expect tab.value(text_box) == text and layers(tab) == shop_layers and tab.is_disabled("Undo")
  }

  load(tab, `.a { }`)
  expect compared(tab) == "body .a" and tab.count(alert) == 0
}

test "the shop's own text changes nothing, and one new name makes its boxes plain" {
  tab = open_tab("/")
  picture = css("#workbench .stage")
  tab.click("Use my own page")
  tab.click("Load")
  expect tab.has_text(picture, "Summer sale") and compared(tab) == ".menu .banner"
  expect tab.is_disabled("Undo") and tab.is_disabled("Start over")

  load(tab, tab.value(text_box).replace(".chat", ".help"))
  expect not tab.has_text(picture, "Summer sale") and compared(tab) == ".menu .banner"
  expect paint_order(tab)
    == "body .main .header .nav .menu .glow .card .tooltip .banner .sticker .help"
}

test "a value is quoted exactly, after a reload, from a link and from the box's own text" {
  style = each(`mask-image: url("a;b}&+ <b>.png")`, "filter: url('`.bar`')")
  tab = open_tab("/")
  load(tab, bar_with(style))
  quoted = css("#workbench .reasons code:not(.name)")
  expect headline(tab) == ".promo covers .drop." and tab.texts(quoted) == [style]
  tab.reload()
  expect tab.texts(quoted) == [style]

  friend = send_to_a_friend(tab)
  expect friend.texts(quoted) == [style]

  tab.click("Use my own page")
  tab.click("Load")
  expect tab.texts(quoted) == [style] and tab.is_visible("Loaded.") and tab.is_disabled("Undo")
}

test "the box follows the workbench, and what the reader wrote can be brought back" {
  tab = open_tab("/")
  write(tab, ".unfinished \{")
  tab.click(row("nav"))
  tab.type("First element", ".chat")
  expect tab.value(text_box) == ".unfinished \{" and not tab.is_visible(bring_back)

  tab.click("scale")
  tab.click("rotate")
  expect tab.value(text_box).contains(".nav \{\n    rotate: 0deg;\n    scale: 1;")
  tab.click(bring_back)
  expect tab.value(text_box) == ".unfinished \{"

  tab.click("Use my own page")
  tab.click("Use my own page")
  expect tab.value(text_box).starts_with(".header \{")
  tab.click(bring_back)
  expect tab.value(text_box) == ".unfinished \{"
}

test "Ctrl+Z after a fix leaves the box and the reader's text alone, and still takes back typing" {
  tab = open_tab("/")
  tab.click("Use my own page")
  paste_over(tab, text_box, bar_page)
  tab.click("Load")
  tab.click(first_fix)
  fixed = tab.value(text_box)
  tab.press("ctrl+z")
  expect tab.value(text_box) == fixed and fixed.contains("z-index: 2;")

  tab.click("Undo")
  tab.click(bring_back)
  expect tab.value(text_box) == bar_page

  tab.press_in(text_box, "ctrl+end")
  tab.press("x")
  expect tab.value(text_box) == "{bar_page}x"
  tab.press("ctrl+z")
  expect tab.value(text_box) == bar_page
}

test "the box stays scrolled to the same lines as it follows the workbench" {
  tab = open_tab("/")
  tab.click("Use my own page")
  tab.press_in(text_box, "ctrl+end")
  tab.press("enter")
  wait(1s)
  before = scrolled_by(tab)
  tab.click("opacity")
  expect tab.value(text_box).contains("opacity") and before > 300.0 and scrolled_by(tab) == before
}

fn scrolled_by(tab: BrowserTab) -> F64 {
  tab.bounding_box(css(".own-page")).y - tab.bounding_box(text_box).y
}

const three_shop_names = `.header { position: sticky; z-index: 1 } .card { position: relative; z-index: 3 } .chat { position: fixed; z-index: 2 }`

test "a page whose names happen to be the shop's is told so, after a reload and from its link" {
  tab = open_tab("/")
  load(tab, three_shop_names)
  compare(tab, ".header", ".card")
  expect headline(tab) == ".card is above .header, though they don’t overlap."
  expect said_of(tab, "Set z-index: 4 on .header") == "No other overlap changes."
  expect under_the_picture(tab) == [shop_spots_notice]
  tab.reload()
  expect under_the_picture(tab) == [shop_spots_notice]

  friend = send_to_a_friend(tab)
  expect under_the_picture(friend) == [shop_spots_notice]

  load(tab, three_shop_names.replace(".chat", ".help"))
  expect not tab.is_visible(shop_spots_notice)
  expect said_of(tab, "Set z-index: 4 on .header") == "Also puts .header over .help."
}

test "a will-change that a browser drops is skipped, and the browser agrees" {
  set_time_limit(2m)
  tab = open_tab("/")
  for value in [
    "transform,", "auto, transform", "transform, None", "transform, 3px", "transform opacity",
  ] {
    load(tab, bar_with("will-change: {value}"))
    expect paint_order(tab) == "body .bar .promo .drop" and note(tab) == ["Skipped will-change."]
    if tab.is_visible("Check with my browser") { tab.click("Check with my browser") }
    expect tab.is_visible("Your browser stacked real elements in exactly this order.")
  }
}

test "an earlier will-change still counts after one that's dropped" {
  tab = open_tab("/")
  for (style, remark) in [
    ("will-change: transform; will-change: top,", "Skipped will-change."),
    ("will-change: transform, top", "Skipped top (in will-change)."),
  ] {
    load(tab, bar_with(style))
    expect paint_order(tab) == "body .bar .drop .promo" and note(tab) == [remark]
  }
}
