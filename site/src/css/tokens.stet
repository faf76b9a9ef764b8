// CSS as tokens (CSS Syntax 3, section 4). This finds where each comment, string, address and
// bracket ends. Numbers aren't told apart, so `1.5` is two words and a mark.
import scan { Scanner }

// Why a text can't be loaded. Lines count from 1.
pub data Refusal { line: Int, reason: Text }

// A `call` is a name and its "(". The names here have had their escapes undone.
pub type Kind = word(Text) | call(Text) | quoted | mark

// What parts a token from the one before it. It's `space` if there's any outside the comments.
pub type Gap = nothing | comment | space

// `text` is as it was written. `depth` counts the pairs of brackets and braces that it's inside.
pub data Token { kind: Kind, text: Text, gap: Gap, line: Int, depth: Size }

const spaces = ascii_set(" \t\n")
const hex_digits = ascii_set("0123456789abcdefABCDEF")

// A word in lower case, as CSS compares its own names.
pub fn Token.keyword(self) -> Text? {
  if @kind is :word(name) { name.lower_ascii() } else { none }
}

pub fn Token.is_custom_property(self) -> Bool { @kind is :word(name) and name.starts_with("--") }

pub fn Token.refusal(self, reason: Str) -> Refusal { Refusal { line: @line, reason } }

// Every bracket in the result has its partner.
pub fn of(source: Str) -> List<Token> {
  text = source
    .replace("\r\n", "\n")
    .replace("\r", "\n")
    .replace("\u{c}", "\n")
    .replace("\u{0}", "\u{fffd}")
  lines = scan.LineIndex(text)
  var scanner = scan.new(text), found = List<Token>(), open = List<Token>(), gap = Gap.nothing
  while not scanner.is_at_end() {
    start = scanner.offset()
    line = lines.line_at(start)
    if not scanner.eat_while(spaces).is_empty() {
      gap = :space
    } else if scanner.eat("/*") {
      _ = scanner.eat_until_text("*/")
      if not scanner.eat("*/") {
        fail Refusal { line, reason: "This comment is never closed." }
      }

      if gap == :nothing { gap = :comment }
    } else {
      kind = eat_token(edit scanner, line)
      var token = Token { kind, text: scanner.text_since(start), gap, line, depth: open.size }
      pair_brackets(edit open, edit token)
      found.push(token)
      gap = :nothing
    }
  }

  if open.last() is some(opener) { fail unclosed(opener) }
  found
}

// The tokens as they were written, but with one space for each gap. It reads back as the same ones.
pub fn text_of(tokens: [Token]) -> Text {
  var text = ""
  for at, token in tokens {
    if at > 0 and token.gap != :nothing {
      // An escape at the end of a word would swallow a bare space.
      is_escaped = tokens[at - 1].kind is :word(_) and tokens[at - 1].text.has('\\')
      text.add(if is_escaped { "/**/ " } else { " " })
    }

    text.add(token.text)
  }

  text
}

// The start of some tokens, to quote in a refusal.
pub fn excerpt(tokens: [Token]) -> Text {
  text = text_of(tokens)
  start = text.first_chars(60)
  if start.size < text.size { "“{start}…”" } else { "“{text}”" }
}

fn Token.closer(self) -> Text? {
  if @kind is :call(_) { return ")" }
  match @text {
    "(" => ")"
    "[" => "]"
    "\{" => "}"
    else => none
  }
}

fn pair_brackets(edit open: List<Token>, edit token: Token) {
  if token.closer() is not none { open.push(token) }
  if token.text is not ")" | "]" | "}" { return }

  partner = open.find_last_where(opener => opener.closer() == token.text)
    else fail token.refusal("This “{token.text}” has nothing to close.")
  if partner < open.size - 1 { fail unclosed(open[open.size - 1]) }
  open.truncate(partner)
  token.depth = partner
}

fn unclosed(opener: Token) -> Refusal {
  opener.refusal("This {excerpt([opener])} is never closed.")
}

fn eat_token(edit scanner: Scanner, line: Int) -> Kind {
  name = eat_name(edit scanner)
  if name.is_empty() {
    first = scanner.next() else panic("there's more to read")
    if first == '\\' {
      fail Refusal { line, reason: "This backslash has nothing to escape." }
    }

    if first is not '"' | '\'' { return :mark }
    if not eat_string(edit scanner, first) {
      fail Refusal { line, reason: "This string is never closed." }
    }

    return :quoted
  }

  if not scanner.eat("(") { return :word(name) }
  is_bare_address = name.lower_ascii() == "url"
    and scanner.rest.trim_start_chars(spaces).get(0) is not some('"' | '\'')
  if not is_bare_address { return :call(name) }
  if not eat_address(edit scanner) {
    fail Refusal { line, reason: "This “url(” is never closed, or its address needs quotes." }
  }

  :quoted
}

fn eat_name(edit scanner: Scanner) -> Text {
  var name = ""
  loop {
    name.add(
      scanner.eat_chars_while(
        c => c is 'a'..='z' | 'A'..='Z' | '0'..='9' | '-' | '_' or c > '\u{7f}'
      )
    )
    name.push_char(eat_escape(edit scanner) else return name)
  }
}

// Returns the character that an escape stands for, if one comes next.
fn eat_escape(edit scanner: Scanner) -> Char? {
  if scanner.rest.get(1) is none | some('\n') or not scanner.eat("\\") { return none }

  ahead: Text = scanner.rest.first_bytes(6)
  digits = ahead.first_bytes(ahead.bytes.skip(0, hex_digits))
  number = digits.parse_digits(16) else return scanner.next()
  _ = scanner.eat(digits)
  _ = scanner.eat(" ") or scanner.eat("\t") or scanner.eat("\n")
  if number > 0 and Char.of(number) is some(character) { character } else { '\u{fffd}' }
}

// These two begin after the opening, and return whether they found a proper end.
fn eat_string(edit scanner: Scanner, quote: Char) -> Bool {
  loop {
    if scanner.eat("\\\n") or eat_escape(edit scanner) is not none { continue }
    next = scanner.next() else return false
    if next == quote or next == '\n' { return next == quote }
  }
}

fn eat_address(edit scanner: Scanner) -> Bool {
  scanner.skip_while(spaces)
  loop {
    _ = scanner.eat_chars_while(c => c > ' ' and c is not '"' | '\'' | '(' | ')' | '\\' | '\u{7f}')
    if eat_escape(edit scanner) is none { break }
  }

  scanner.skip_while(spaces)
  scanner.eat(")")
}
