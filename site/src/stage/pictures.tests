// Reads a picture back from the screen. `scope` is the selector of the section that it's in.
import test_tabs { BrowserTab, css }

// The elements as they're drawn, from the bottom up. SVG paints its shapes in the order that
// they're written, so this goes by the shapes themselves, and not by the labels beside them.
pub fn drawn(tab: BrowserTab, scope: Str) -> Text {
  var names = List<Text>()
  for place in 1..=tab.count(css("{scope} .art")) {
    class = tab.attribute(css("{scope} .layer:nth-child({place}) .art"), "class") else ""
    names.push(class.replace("art part-", ""))
  }

  names.join(" ")
}

// The elements as they're labeled, from the bottom up.
pub fn labeled(tab: BrowserTab, scope: Str) -> Text {
  tab.texts(css("{scope} .label")).map(label => label.cut(' ').0.replace(".", "")).join(" ")
}
