import test_tabs { BrowserTab, css, open_tab, wait }
import ./steps {
  bar_page, bar_with, bring_back, compare, compared, first_fix, headline, layers, load, note,
  paint_order, row, said_of, send_to_a_friend, shop_layers, text_box, write,
}

with test_tabs

const reasons = css("#workbench .reasons")
const alert = css(".own-page [role=alert]")

test "README.md's example runs as it's shown" {
  tab = open_tab("/")
  tab.click("Skip to the workbench")
  load(
    tab,
    [
      `.bar {`,
      `  opacity: .9;`,
      `  .drop { position: absolute; z-index: 9999 }`,
      `}`,
      `.promo { position: relative; z-index: 1 }`,
    ].join("\n"),
  )
  expect headline(tab) == ".promo covers .drop."
  expect tab.texts(reasons) == [
    ".drop is sealed inside .bar by opacity: .9, so its 9999 counts for nothing out here. On the page, .promo at 1 beats .bar at auto (0).",
  ]
  expect tab.texts(first_fix) == [
    "Set position: relative and z-index: 2 on .bar Also puts .bar over .promo. On a real page, this may move .drop.",
  ]

  tab.click(first_fix)
  expect headline(tab) == ".drop covers .promo." and tab.value(text_box).contains("z-index: 2;")
  tab.click("Undo")
  expect headline(tab) == ".promo covers .drop."
}

test "a reader's page is explained and fixed in their names, and two Undos bring back the shop" {
  tab = open_tab("/")
  load(
    tab,
    [
      `.site-header { position: sticky; top: 0; background: white;`,
      `  #account-menu { position: absolute; z-index: 9999 !important; z-index: 5 }`,
      `}`,
      `main { opacity: 1; transform: none; /* z-index: 3; } */`,
      `  .hero { position: relative; z-index: 2 }`,
      `}`,
    ].join("\n"),
  )
  expect paint_order(tab) == "body main .site-header #account-menu .hero"
  expect compared(tab) == "main .hero" and note(tab) == ["Skipped top and background."]

  tab.type("First element", "#account-menu")
  expect tab.has_text(
    reasons,
    "#account-menu is sealed inside .site-header by position: sticky, so its 9999 counts for nothing",
  )
  expect said_of(tab, "Set z-index: 3 on .site-header") == "Also puts .site-header over .hero."
  tab.click(css(".instruction", text: "Set z-index: 3 on .site-header"))
  expect tab.value(text_box).starts_with(".site-header \{\n  position: sticky;\n  z-index: 3;\n")
  expect note(tab).size == 1

  tab.click("Undo")
  tab.click("Undo")
  expect layers(tab) == shop_layers and tab.is_disabled("Undo") and note(tab).is_empty()
  expect tab.value(text_box).starts_with(".header \{") and compared(tab) == ".menu .banner"
  tab.click("Redo")
  expect note(tab) == ["Skipped top and background."]
}

test "a value seals just when it does in the browser" {
  set_time_limit(2m)
  tab = open_tab("/")
  open = [
    "opacity: 100%",
    "opacity: 1.5",
    "opacity: .5; opacity: 1",
    "TRANSFORM: None",
    "mix-blend-mode: normal",
    "will-change: scroll-position",
  ]
  sealing = [
    "opacity: .5",
    "scale: 1",
    "translate: -900px 0",
    "clip-path: circle(0)",
    "will-change: top, opacity",
  ]
  for style in open[..] + sealing {
    load(tab, bar_with(style))
    expect headline(tab)
      == if open.has(style) { ".drop covers .promo." } else { ".promo covers .drop." }
    expect tab.has_text(reasons, ".drop is sealed inside .bar by scale: 1,")
      == (style == "scale: 1")

    // The answer stays while the page is the same.
    if tab.is_visible("Check with my browser") { tab.click("Check with my browser") }
    expect tab.is_visible("Your browser stacked real elements in exactly this order.")
  }
}

test "a refusal gives its line, and leaves the text and the workbench as they were" {
  set_time_limit(2m)
  tab = open_tab("/")
  lines = [
    `.a { }`,
    `.b .c { }`,
    `.b:hover { }`,
    `body { }`,
    `@media print { }`,
    `.b { z-index: 1.5 }`,
    `.b { filter: var(--blur) }`,
    `.b { position: inherit }`,
    `.b {`,
  ]
  for text in lines.map(line => ".a \{ }\n{line}") + [""] {
    load(tab, text)
    expect tab.texts(alert)[0].starts_with(if text == "" { "Line 1: " } else { "Line 2: " })
    expect tab.value(text_box) == text and layers(tab) == shop_layers and tab.is_disabled("Undo")
  }

  load(tab, `.a { }`)
  expect compared(tab) == "body .a" and tab.count(alert) == 0
}

test "the shop's own text changes nothing, and one new name makes its boxes plain" {
  tab = open_tab("/")
  picture = css("#workbench .stage")
  tab.click("Use my own page")
  tab.click("Load")
  expect tab.has_text(picture, "Summer sale") and compared(tab) == ".menu .banner"
  expect tab.is_disabled("Undo") and tab.is_disabled("Start over")

  load(tab, tab.value(text_box).replace(".chat", ".help"))
  expect not tab.has_text(picture, "Summer sale") and compared(tab) == ".menu .banner"
  expect paint_order(tab)
    == "body .main .header .nav .menu .glow .card .tooltip .banner .sticker .help"
}

test "a value is quoted exactly, after a reload, from a link and from the box's own text" {
  style = each(`mask-image: url("a;b}&+ <b>.png")`, "filter: url('`.bar`')")
  tab = open_tab("/")
  load(tab, bar_with(style))
  quoted = css("#workbench .reasons code:not(.name)")
  expect headline(tab) == ".promo covers .drop." and tab.texts(quoted) == [style]
  tab.reload()
  expect tab.texts(quoted) == [style]

  friend = send_to_a_friend(tab)
  expect friend.texts(quoted) == [style]

  tab.click("Use my own page")
  tab.click("Load")
  expect tab.texts(quoted) == [style] and tab.is_visible("Loaded.") and tab.is_disabled("Undo")
}

test "the box follows the workbench, and what the reader wrote can be brought back" {
  tab = open_tab("/")
  write(tab, ".unfinished \{")
  tab.click(row("nav"))
  tab.type("First element", ".chat")
  expect tab.value(text_box) == ".unfinished \{" and not tab.is_visible(bring_back)

  tab.click("scale")
  tab.click("rotate")
  expect tab.value(text_box).contains(".nav \{\n    rotate: 0deg;\n    scale: 1;")
  tab.click(bring_back)
  expect tab.value(text_box) == ".unfinished \{"

  tab.click("Use my own page")
  tab.click("Use my own page")
  expect tab.value(text_box).starts_with(".header \{")
  tab.click(bring_back)
  expect tab.value(text_box) == ".unfinished \{"
}

test "bringing a text back sets aside the one that was in the box, and loads neither" {
  tab = open_tab("/")
  load(tab, bar_page)
  tab.click(first_fix)
  write(tab, ".draft \{")
  for text in [bar_page, ".draft \{", bar_page] {
    tab.click(bring_back)
    expect tab.value(text_box) == text and paint_order(tab) == "body .promo .bar .drop"
  }
}

test "a refusal goes when the box follows the workbench, and doesn't come back with its text" {
  tab = open_tab("/")
  tab.click("Use my own page")
  shop_text = tab.value(text_box)
  load(tab, ".a \{")
  expect tab.texts(alert) == ["Line 1: This “\{” is never closed."]

  tab.click("opacity")
  expect tab.count(alert) == 0
  expect tab.value(text_box)
    == shop_text.replace("  backdrop-filter", "  opacity: 0.99;\n  backdrop-filter")
  tab.click(bring_back)
  expect tab.value(text_box) == ".a \{" and tab.count(alert) == 0 and not tab.is_visible(bring_back)
}

test "a loaded text stays as it was written, and is said to be loaded until it's edited" {
  tab = open_tab("/")
  load(tab, bar_page)
  compare(tab, ".bar", ".promo")
  expect tab.value(text_box) == bar_page and tab.is_visible("Loaded.")

  tab.press_in(text_box, "ctrl+end")
  tab.press("space")
  expect tab.value(text_box) == "{bar_page} " and not tab.is_visible("Loaded.")
}

test "the box stays scrolled to the same lines as it follows the workbench" {
  tab = open_tab("/")
  tab.click("Use my own page")
  tab.press_in(text_box, "ctrl+end")
  tab.press("enter")
  wait(1s)
  before = scrolled_by(tab)
  tab.click("opacity")
  expect tab.value(text_box).contains("opacity") and before > 300.0 and scrolled_by(tab) == before
}

fn scrolled_by(tab: BrowserTab) -> F64 {
  tab.bounding_box(css(".own-page")).y - tab.bounding_box(text_box).y
}
