// The elements that a mock page can have, which are the shop's and any that a reader names.

pub const max_name_size = 40

// It's never one of the shop's, so two parts are equal just when their selectors are.
pub type Selector { text: Text }

pub type Part =
  | body
  | header
  | nav
  | menu
  | main
  | banner
  | sticker
  | card
  | glow
  | tooltip
  | chat
  | own(Selector)

pub const shop_parts: List<Part> = [
  :body, :header, :nav, :menu, :main, :banner, :sticker, :card, :glow, :tooltip, :chat,
]

pub table Part.selector(self) -> Text {
  :body          => "body"
  :header        => ".header"
  :nav           => ".nav"
  :menu          => ".menu"
  :main          => ".main"
  :banner        => ".banner"
  :sticker       => ".sticker"
  :card          => ".card"
  :glow          => ".glow"
  :tooltip       => ".tooltip"
  :chat          => ".chat"
  :own(selector) => selector.text
}

// It's none unless the text is one class, id or tag. Only a tag's letter case doesn't matter.
pub fn Part.from_selector(text: Str) -> Part? {
  name = text.strip_prefix(".") else text.trim_prefix("#")
  selector: Text = if name == text { text.lower_ascii() } else { text }
  if not is_name(name) or selector == "html" { return none }
  shop_parts.first_where(part => part.selector() == selector) else :own(Selector { text: selector })
}

fn is_name(text: Str) -> Bool {
  text.size <= max_name_size
    and text.bytes.all(byte => byte is 'a'..='z' | 'A'..='Z' | '0'..='9' | '-' | '_')
    and begins_as_a_name(text)
}

// To a browser, a word that begins as a number does, or is only a hyphen, isn't a name.
pub fn begins_as_a_name(word: Str) -> Bool {
  word.trim_prefix("-").get(0) is not none | some('0'..='9')
}

// A word for it that can go in a link or an attribute.
pub fn Part.name(self) -> Text {
  :own(selector) = self else return @selector().trim_prefix(".")
  if selector.text.strip_prefix(".") is some(name) { return "class-{name}" }
  if selector.text.strip_prefix("#") is some(name) { "id-{name}" } else { "tag-{selector.text}" }
}

pub fn Part.from_name(word: Str) -> Part? {
  match word.cut('-') {
    ("class", some(name)) => Part.from_selector(".{name}")
    ("id", some(name)) => Part.from_selector("#{name}")
    ("tag", some(name)) => Part.from_selector(name)
    else => shop_parts.first_where(part => part.name() == word)
  }
}
