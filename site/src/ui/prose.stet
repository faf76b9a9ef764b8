// Text in which backticks mark code. An element's name gets that element's color.
import ../model/part { Part }
import ../words/explain { quoted_backtick }

pub view Prose(text: Str) {
  for at, piece in text.split('`').list() key at {
    if at % 2 == 0 {
      {piece}
    } else if Part.all.first_where(part => part.selector() == piece) is some(part) {
      <Name part={part}/>
    } else {
      <code>{piece.replace(quoted_backtick, "`")}</code>
    }
  }
}

pub view Name(part: Part) {
  <code class="name part-{part.name}">{part.selector()}</code>
}
