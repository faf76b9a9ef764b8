// What the workbench's tests do and read.
import test_tabs { BrowserTab, css }

pub fn row(name: Str) -> Text { css("#workbench .element[data-part={name}]") }

// The picture's layers, from the bottom up.
pub fn layers(tab: BrowserTab) -> Text {
  tab.texts(css("#workbench .label")).map(label => label.cut(' ').0.replace(".", "")).join(" ")
}

pub fn headline(tab: BrowserTab) -> Text { tab.texts(css("#workbench p.headline")).join("") }

pub const shop_layers = "body main header nav menu glow card tooltip banner sticker chat"
