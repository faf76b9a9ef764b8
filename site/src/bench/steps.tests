// What the workbench's tests do and read.
import test_tabs { BrowserTab, css, open_tab }
import ./link
import ./state { Setup }
import ../model/document { Document }
import ../model/part { Part }
import ../stage/pictures { drawn, labeled }

pub fn row(name: Str) -> Text { css("#workbench .element[data-part={name}]") }

// The tree's rows, which are in document order.
pub fn rows(tab: BrowserTab) -> Text { tab.texts(css("#workbench .element .name")).join(" ") }

// The picture's layers, from the bottom up. Their labels have to agree with them.
pub fn layers(tab: BrowserTab) -> Text {
  order = drawn(tab, "#workbench")
  expect labeled(tab, "#workbench") == order
  order
}

pub fn headline(tab: BrowserTab) -> Text { tab.texts(css("#workbench p.headline")).join("") }

pub const shop_layers = "body main header nav menu glow card tooltip banner sticker chat"

pub const text_box = "The page as CSS"
pub const bring_back = "Bring back what I wrote"

// It's one edit, as Ctrl+Z counts them.
pub fn paste_over(tab: BrowserTab, field: Str, text: Str) {
  tab.press_in(field, "ctrl+a")
  tab.paste(field, text)
}

// Puts a text in the box, in place of what it holds. It's opened first if it has to be.
pub fn write(tab: BrowserTab, text: Str) {
  if tab.count(css(".own-page")) == 0 { tab.click("Use my own page") }
  tab.type(text_box, "")
  if text != "" { tab.paste(text_box, text) }
}

pub fn load(tab: BrowserTab, text: Str) {
  write(tab, text)
  tab.click("Load")
}

pub fn paint_order(tab: BrowserTab) -> Text { tab.texts(css(".paint-order button")).join(" ") }

// The two elements that are being compared, from the bottom up.
pub fn compared(tab: BrowserTab) -> Text {
  tab.texts(css(".paint-order [aria-pressed=true]")).join(" ")
}

pub fn compare(tab: BrowserTab, first: Str, second: Str) {
  tab.type("First element", first)
  tab.type("Second element", second)
}

// Opens a page by its link.
pub fn visit(tab: BrowserTab, document: Document, pair: (Part, Part)) {
  tab.visit("/{link.query_for(Setup { document, pair })}")
}

// Copies the workbench's link, and opens it in another browser.
pub fn send_to_a_friend(tab: BrowserTab) -> BrowserTab {
  tab.click("Copy link")
  address = tab.copied() else panic("a link was copied")
  query = address.cut('?').1 else panic("a link has a query")
  open_tab("/?{query}", browser: "friend")
}

pub const first_fix = css(".suggestions li:first-child button")

pub fn is_first_harmless(tab: BrowserTab) -> Bool {
  tab.count(css(".suggestions li:first-child .clean")) == 1
}

pub fn show_every_fix(tab: BrowserTab) {
  more = css(".suggestions .link")
  if tab.count(more, showing: "more") > 0 { tab.click(more) }
}

// All that's said under a fix, with every fix showing.
pub fn said_of(tab: BrowserTab, instruction: Str) -> Text {
  show_every_fix(tab)
  shown = tab.texts(css(".suggestions li"))
  fix = shown.first_where(text => text.starts_with("{instruction} "))
    else panic("no fix is {instruction}")
  fix.trim_prefix("{instruction} ")
}

// A page on which `.drop` covers `.promo`, unless the style of `.bar` seals it in.
pub fn bar_with(
  bar: Str,
  drop: Str = "position: absolute; z-index: 9999",
  promo: Str = "position: relative; z-index: 1",
) -> Text {
  ".bar \{ {bar}; .drop \{ {drop} } } .promo \{ {promo} }"
}

pub const bar_page = bar_with("opacity: .9; display: flex")

// Loads a page on which `.promo` covers `.drop`, and compares those two.
pub fn load_hidden_drop(tab: BrowserTab, text: Str) {
  load(tab, text)
  compare(tab, ".drop", ".promo")
  expect headline(tab) == ".promo covers .drop."
}

// A page of 23 sealed elements, each inside the last, and then `.top` beside the first.
pub fn deepest(stem: Str, z_index: Int = 1) -> Text {
  style = "position: relative; z-index: {z_index};"
  List.filled_by(23, at => ".{stem}{at + 1} \{ {style}\n").join("")
    + "}".repeat(23)
    + "\n.top \{ {style} }"
}

// The lines of the note on a loaded page.
pub fn note(tab: BrowserTab) -> List<Text> { tab.texts(css(".load-note p")) }
