// A reader's page, read from nested CSS. Each rule is an element.
import ./tokens { Refusal, Token, excerpt }
import ./values { Setting, Skipped }
import ../model/document { Document, Node, max_elements }
import ../model/part { Part, max_name_size }
import ../model/style { Applied, Effect, Style }

// `skipped` has each name once, in the text's order. `capped` has the elements whose z-index was.
pub data Sheet { document: Document, skipped: List<Skipped>, capped: List<Part> }

data Declaration { setting: Setting, is_important: Bool }
data Rule { depth: u8, part: Part, declarations: List<Declaration> = [] }

// What's been read so far. The first rule stands for the body.
data Reader { rules: List<Rule> = [Rule { depth: 0, part: :body }], skipped: Set<Skipped> = Set() }

pub fn read(css: Str) -> Sheet {
  found = tokens.of(css)
  var reader = Reader {}, start = 0
  while start < found.size {
    end = end_of_item(found, start)
    if found.get(end)?.text == "\{" {
      reader.open_rule(found[start..=end])
    } else if found[start].depth == 0 and found[start].text != "}" {
      fail stray(found[start..max(end, start + 1)], "is outside any rule.")
    } else if end > start {
      reader.declare(found[start..end])
    }

    start = end + 1
  }

  if reader.rules.size == 1 {
    fail Refusal { line: 1, reason: "There has to be a rule, such as “.menu \{ }”." }
  }

  reader.finish()
}

// Where the selector or declaration at `start` meets its brace or its semicolon.
fn end_of_item(found: [Token], start: Size) -> Size {
  first = found[start]
  if first.text == "}" { return start }

  // A custom property's value may hold braces.
  holds_braces = first.is_custom_property() and found.get(start + 1)?.text == ":"
  for at in start..found.size {
    Token { text, depth, .. } = found[at]
    is_stop = text == ";" or (text == "\{" and not holds_braces)
    if depth < first.depth or (depth == first.depth and is_stop) { return at }
  }

  found.size
}

fn stray(item: [Token], complaint: Str) -> Refusal {
  reason = if item[0].text == "@" {
    "is an at-rule, and those can’t be read here."
  } else {
    complaint
  }

  item[0].refusal("{excerpt(item)} {reason}")
}

// `opening` is the selector and its brace.
fn Reader.open_rule(edit self, opening: [Token]) {
  (first, selector) = (opening[0], opening[..opening.size - 1])
  if selector.is_empty() { fail first.refusal("This rule has no selector.") }
  if selector.size == 1 and first.keyword() is some("body" | "html") {
    fail stray(selector, "is the page itself. Leave it out, and start with its children.")
  }

  part = part_for(selector) else fail stray(
    selector,
    "isn’t one class, id or tag. A name has up to {max_name_size} ASCII letters, digits, hyphens and underscores, and can’t begin as a number does.",
  )
  if @rules.any(rule => rule.part == part) {
    fail stray(selector, "comes twice. Each element needs a name of its own.")
  }

  if @rules.size > max_elements {
    fail stray(selector, "is one rule too many. There can be {max_elements}.")
  }

  @rules.push(Rule { depth: u8(first.depth + 1), part })
}

fn part_for(selector: [Token]) -> Part? {
  match selector {
    [tag] => Part.from_selector(tag.text)
    [sign, name] if (sign.text[..], name.gap) is (".", :nothing | :comment) | ("#", :nothing) =>
      Part.from_selector(sign.text + name.text)
    else => none
  }
}

fn Reader.declare(edit self, item: [Token]) {
  property = item[0]
  if property.keyword() is none or item.get(1)?.text != ":" {
    fail stray(item, "isn’t a property, a colon and a value.")
  }

  is_important = item[item.size - 2].text == "!" and item[item.size - 1].keyword() == "important"
  value = item[2..item.size - if is_important { 2 } else { 0 }]
  if not property.is_custom_property() { check_syntax(property, value) }

  meaning = values.read(property, value)
  for name in meaning.skipped { _ = @skipped.add(name) }
  setting = meaning.setting else return

  // The rule that's open at this depth is the latest one there.
  owner = @rules.find_last_where(rule => rule.depth == property.depth) else panic("it's in a rule")
  @rules[owner].declarations.push(Declaration { setting, is_important })
}

fn check_syntax(property: Token, value: [Token]) {
  if value.is_empty() { fail stray([property], "has no value.") }
  for at, token in value {
    if token.depth > property.depth { continue }
    if token.text == "!" {
      fail token.refusal("A “!” can only begin “!important”, at the end of a value.")
    }

    if token.text == ":" and at > 1 {
      fail value[at - 1].refusal("A semicolon is missing before {excerpt([value[at - 1]])}.")
    }
  }
}

fn Reader.finish(self) -> Sheet {
  var nodes = List<Node>(), capped = List<Part>()
  for rule in @rules {
    (style, is_capped) = cascade(rule.declarations)
    nodes.push(Node { depth: rule.depth, part: rule.part, style })
    if is_capped { capped.push(rule.part) }
  }

  document = Document.of(nodes) else panic("nested rules make a tree")
  Sheet { document, skipped: @skipped.keys(), capped }
}

// The last declaration of each property wins, and the important ones count as coming last. This
// also returns whether the z-index was capped.
fn cascade(declarations: [Declaration]) -> (Style, Bool) {
  var style = Style {}, is_capped = false, sealing = Map<Effect, Text?>()
  for declaration in declarations.sorted_by(declaration => declaration.is_important) {
    match declaration.setting {
      :position(position) => style.position = position
      :effect(effect, value) => sealing[effect] = value
      :z_index(number) => {
        style.z_index = number.z_index()
        is_capped = number is :capped(_)
      }
    }
  }

  style.effects =
    Effect.all.filter_map(effect => Applied { effect, value: try (try sealing.get(effect)) })
  (style, is_capped)
}
