// What the workbench's tests do and read.
import test_tabs { BrowserTab, css }
import ../stage/pictures { drawn, labeled }

pub fn row(name: Str) -> Text { css("#workbench .element[data-part={name}]") }

// The tree's rows, which are in document order.
pub fn rows(tab: BrowserTab) -> Text { tab.texts(css("#workbench .element .name")).join(" ") }

// The picture's layers, from the bottom up. Their labels have to agree with them.
pub fn layers(tab: BrowserTab) -> Text {
  order = drawn(tab, "#workbench")
  expect labeled(tab, "#workbench") == order
  order
}

pub fn headline(tab: BrowserTab) -> Text { tab.texts(css("#workbench p.headline")).join("") }

pub const shop_layers = "body main header nav menu glow card tooltip banner sticker chat"

pub const text_box = "The page as CSS"
pub const bring_back = "Bring back what I wrote"

// It's one edit, as Ctrl+Z counts them.
pub fn paste_over(tab: BrowserTab, field: Str, text: Str) {
  tab.press_in(field, "ctrl+a")
  tab.paste(field, text)
}

// Puts a text in the box, in place of what it holds. It's opened first if it has to be.
pub fn write(tab: BrowserTab, text: Str) {
  if tab.count(css(".own-page")) == 0 { tab.click("Use my own page") }
  tab.type(text_box, "")
  if text != "" { tab.paste(text_box, text) }
}

pub fn load(tab: BrowserTab, text: Str) {
  write(tab, text)
  tab.click("Load")
}

pub fn paint_order(tab: BrowserTab) -> Text { tab.texts(css(".paint-order button")).join(" ") }

// The two elements that are being compared, from the bottom up.
pub fn compared(tab: BrowserTab) -> Text {
  tab.texts(css(".paint-order [aria-pressed=true]")).join(" ")
}

// All that's said under a fix, with every fix showing.
pub fn said_of(tab: BrowserTab, instruction: Str) -> Text {
  if tab.count(css(".suggestions .link"), showing: "more") > 0 {
    tab.click(css(".suggestions .link"))
  }

  shown = tab.texts(css(".suggestions li"))
  fix = shown.first_where(text => text.starts_with("{instruction} "))
    else panic("no fix is {instruction}")
  fix.trim_prefix("{instruction} ")
}

// A page of 23 sealed elements, each inside the last, and then `.top` beside the first.
pub fn deepest(stem: Str, z_index: Int = 1) -> Text {
  style = "position: relative; z-index: {z_index};"
  List.filled_by(23, at => ".{stem}{at + 1} \{ {style}\n").join("")
    + "}".repeat(23)
    + "\n.top \{ {style} }"
}

// What's said of where the boxes lie.
pub fn under_the_picture(tab: BrowserTab) -> List<Text> { tab.texts(css(".viewing .stage ~ *")) }

pub const shop_spots_notice = "These names are all the shop's, so the boxes take the shop's spots, and only overlaps there count. Rename one to make them all overlap."
