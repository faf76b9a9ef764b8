// The elements that a mock page can have, which are the shop's and any that a reader names.

pub data Area { left: Int, top: Int, width: Int, height: Int }

spec fn Area.has(self, x: Int, y: Int) -> Bool {
  @left <= x < @left + @width and @top <= y < @top + @height
}

pub fn Area.overlap(self, other: Area) -> Area? {
  // It's the points that are in both, and it's none if there aren't any.
  claim every x: Int {
    every y: Int {
      (result is some(both) and both.has(x, y)) == (@has(x, y) and other.has(x, y))
    }
  }

  claim if result is some(both) { both.has(both.left, both.top) }

  (left, top) = (max(@left, other.left), max(@top, other.top))
  right = min(@left + @width, other.left + other.width)
  bottom = min(@top + @height, other.top + other.height)
  if right <= left or bottom <= top { return none }
  Area { left, top, width: right - left, height: bottom - top }
}

// The smallest area that holds both.
pub fn Area.joined(self, other: Area) -> Area {
  (left, top) = (min(@left, other.left), min(@top, other.top))
  right = max(@left + @width, other.left + other.width)
  bottom = max(@top + @height, other.top + other.height)
  Area { left, top, width: right - left, height: bottom - top }
}

pub const page_area = Area { left: 0, top: 0, width: 480, height: 340 }

pub const max_name_size = 40

// It's never one of the shop's, so two parts are equal just when their selectors are.
pub type Selector { text: Text }

pub type Part =
  | body
  | header
  | nav
  | menu
  | main
  | banner
  | sticker
  | card
  | glow
  | tooltip
  | chat
  | own(Selector)

pub const shop_parts: List<Part> = [
  :body, :header, :nav, :menu, :main, :banner, :sticker, :card, :glow, :tooltip, :chat,
]

pub table Part.selector(self) -> Text {
  :body          => "body"
  :header        => ".header"
  :nav           => ".nav"
  :menu          => ".menu"
  :main          => ".main"
  :banner        => ".banner"
  :sticker       => ".sticker"
  :card          => ".card"
  :glow          => ".glow"
  :tooltip       => ".tooltip"
  :chat          => ".chat"
  :own(selector) => selector.text
}

// Where its box lies in the shop.
pub table Part.spot(self) -> Area? {
  :body    => page_area
  :header  => Area { left: 0, top: 0, width: 480, height: 48 }
  :nav     => Area { left: 176, top: 9, width: 292, height: 30 }
  :menu    => Area { left: 244, top: 42, width: 132, height: 172 }
  :main    => Area { left: 12, top: 60, width: 456, height: 268 }
  :banner  => Area { left: 24, top: 76, width: 432, height: 92 }
  :sticker => Area { left: 338, top: 86, width: 72, height: 72 }
  :card    => Area { left: 36, top: 200, width: 180, height: 116 }
  :glow    => Area { left: 166, top: 178, width: 104, height: 104 }
  :tooltip => Area { left: 52, top: 146, width: 148, height: 62 }
  :chat    => Area { left: 322, top: 184, width: 146, height: 144 }
  :own(_)  => none
}

// It's none unless the text is one class, id or tag. Only a tag's letter case doesn't matter.
pub fn Part.from_selector(text: Str) -> Part? {
  name = text.strip_prefix(".") else text.trim_prefix("#")
  selector: Text = if name == text { text.lower_ascii() } else { text }
  if not is_name(name) or selector == "html" { return none }
  shop_parts.first_where(part => part.selector() == selector) else :own(Selector { text: selector })
}

fn is_name(text: Str) -> Bool {
  text.size <= max_name_size
    and text.bytes.all(byte => byte is 'a'..='z' | 'A'..='Z' | '0'..='9' | '-' | '_')
    and begins_as_a_name(text)
}

// To a browser, a word that begins as a number does, or is only a hyphen, isn't a name.
pub fn begins_as_a_name(word: Str) -> Bool {
  word.trim_prefix("-").get(0) is not none | some('0'..='9')
}

// A word for it that can go in a link or an attribute.
pub fn Part.name(self) -> Text {
  :own(selector) = self else return @selector().trim_prefix(".")
  if selector.text.strip_prefix(".") is some(name) { return "class-{name}" }
  if selector.text.strip_prefix("#") is some(name) { "id-{name}" } else { "tag-{selector.text}" }
}

pub fn Part.from_name(word: Str) -> Part? {
  match word.cut('-') {
    ("class", some(name)) => Part.from_selector(".{name}")
    ("id", some(name)) => Part.from_selector("#{name}")
    ("tag", some(name)) => Part.from_selector(name)
    else => shop_parts.first_where(part => part.name() == word)
  }
}
