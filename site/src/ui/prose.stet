// Text in which backticks mark code. An element's name gets that element's color.
import ../model/part { Part, shop_parts }
import ../words/explain { quoted_backtick }

pub view Prose(text: Str, parts: [Part] = shop_parts) {
  for at, piece in text.split('`').list() key at {
    if at % 2 == 0 {
      {piece}
    } else if parts.first_where(part => part.selector() == piece) is some(part) {
      <Name part={part}/>
    } else {
      <code>{piece.replace(quoted_backtick, "`")}</code>
    }
  }
}

pub view Name(part: Part) {
  <code class="name part-{part.name()}" style.--hue={hue(part)}>{part.selector()}</code>
}

// The color of a reader's own element. Names that differ by a letter land far apart on the wheel.
pub fn hue(part: Part) -> Int {
  var degrees = 0
  for byte in part.selector().bytes { degrees = (degrees * 31 + Int(byte) * 137) % 360 }
  degrees
}
