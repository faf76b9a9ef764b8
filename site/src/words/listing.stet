// A document as nested CSS, which shows its tree and its styles at once.
import ../model/document { Document }
import ../model/part { Part }

// Only the given elements and their ancestors are listed, since no others affect how they compare.
pub fn of(document: Document, parts: [Part]) -> Text {
  var lines = List<Text>(), open = 0
  for at in document.lineage(parts) {
    if at == 0 { continue }
    node = document.nodes[at]
    close_rules(edit lines, open, node.depth - 1)
    open = node.depth
    lines.push("{indent(open - 1)}{node.part.selector()} \{")
    for declaration in node.style.declarations() { lines.push("{indent(open)}{declaration};") }
  }

  close_rules(edit lines, open, 0)
  lines.join("\n")
}

fn close_rules(edit lines: List<Text>, open: Int, left_open: Int) {
  for depth in reverse left_open..open { lines.push("{indent(depth)}}") }
}

fn indent(depth: Int) -> Text { "  ".repeat(depth) }
