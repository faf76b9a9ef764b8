// What the workbench's tests do and read.
import test_tabs { BrowserTab, css }
import ../stage/pictures { drawn, labeled }

pub fn row(name: Str) -> Text { css("#workbench .element[data-part={name}]") }

// The tree's rows, which are in document order.
pub fn rows(tab: BrowserTab) -> Text { tab.texts(css("#workbench .element .name")).join(" ") }

// The picture's layers, from the bottom up. Their labels have to agree with them.
pub fn layers(tab: BrowserTab) -> Text {
  order = drawn(tab, "#workbench")
  expect labeled(tab, "#workbench") == order
  order
}

pub fn headline(tab: BrowserTab) -> Text { tab.texts(css("#workbench p.headline")).join("") }

pub const shop_layers = "body main header nav menu glow card tooltip banner sticker chat"
