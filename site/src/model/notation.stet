// A document as one line of text. Each element is its depth, its name and then its style:
//
//     0.body 1.header.relative.z1.opacity 2.menu.absolute.z9999 1.banner
//
// An effect whose value isn't the usual one is followed by that, as in `opacity~50_25` for 50%.
// It's percent-encoded with `_` for `%`, so that an address carries it unchanged.
import ./document { Document, Node }
import ./part { Part }
import ./style { Applied, Effect, Position, Style, ZIndex }

const unescaped = ascii_set_where(c => c is 'a'..='z' | 'A'..='Z' | '0'..='9' | '-')

pub fn write(document: Document) -> Text { document.nodes.map(write_node).join(" ") }

pub fn read(text: Str) -> Document? {
  var nodes = List<Node>()
  for word in text.words() { nodes.push(try read_node(word)) }
  Document.of(nodes)
}

// For a document that's written in the source.
pub fn literal(text: Str) -> Document { read(text) else panic("not a document: {text}") }

fn write_node(node: Node) -> Text {
  var text = "{node.depth}.{node.part.name()}"
  if node.style.position != :static { text.add(".{node.style.position.name}") }
  if node.style.z_index is some(z_index) { text.add(".z{z_index}") }
  for applied in node.style.effects {
    text.add(".{applied.effect.name}")
    if applied != applied.effect.usual() {
      text.add("~{applied.value.percent_encode(keep: unescaped).replace("%", "_")}")
    }
  }

  text
}

fn read_node(text: Str) -> Node? {
  words = text.split('.').list()
  [depth, name, ..] = words else return none
  Node {
    depth: try u8.of(try depth.to_int()),
    part: try Part.from_name(name),
    style: try read_style(words[2..]),
  }
}

fn read_style(words: [Str]) -> Style? {
  var style = Style {}
  for word in words {
    if Position.from_name(word) is some(position) {
      style.position = position
    } else if read_effect(word) is some(applied) {
      style.effects = Effect.all.filter_map(effect => if effect == applied.effect {
        some(applied)
      } else {
        style.applied(effect)
      })
    } else {
      number = try (try word.strip_prefix("z")).to_int()
      style.z_index = try ZIndex.of(number)
    }
  }

  style
}

fn read_effect(word: Str) -> Applied? {
  (name, escaped) = word.cut('~')
  effect = try Effect.from_name(name)
  value = escaped else return effect.usual()
  Applied { effect, value: try value.replace("_", "%").percent_decode() }
}
