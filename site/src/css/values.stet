// What one declaration means for stacking.
import ./tokens { Token, excerpt, text_of }
import ../model/style { Effect, Position, effect_named }
import ../model/typed { Typed }

// An effect's value is none if it doesn't seal.
pub type Setting = position(Position) | z_index(Typed) | effect(Effect, Text?)

// These take their value from the rest of the page, which isn't here.
const wide_keywords: List<Text> = [
  "inherit", "initial", "unset", "revert", "revert-layer", "revert-rule",
]

// It's none for a declaration that's skipped. `value` comes without its `!important`.
pub fn read(property: Token, value: [Token]) -> Setting? {
  name = try property.keyword()
  effect = effect_named(name)
  if effect is none and name is not "position" | "z-index" { return none }

  if value.any(token => token.kind is :call(function) and function.lower_ascii() == "var") {
    fail property.refusal("This {name} uses var(). Write the value that it stands for.")
  }

  for token in value {
    if token.depth == property.depth and token.keyword() is some(word) and wide_keywords.has(word) {
      fail property.refusal("This {name} uses “{word}”. Write the value that it stands for.")
    }
  }

  if effect == :will_change and not is_name_list(value) { return none }
  if effect is some(known) { return :effect(known, sealing_value(known, property, value)) }
  if name == "position" {
    return :position(
      Position.from_name(keyword(value))
        else fail not_one_of("static, relative, absolute, fixed or sticky", property, value)
    )
  }

  :z_index(
    typed.read(if keyword(value) == "auto" { "auto" } else { text_of(value) })
      else fail not_one_of("auto or a whole number", property, value)
  )
}

// What a `will-change` names besides `auto` and the effects.
pub fn other_names(value: [Token]) -> List<Text> {
  names_in(value).filter(name => not is_effect(name) and name.lower_ascii() != "auto")
}

fn sealing_value(effect: Effect, property: Token, value: [Token]) -> Text? {
  if effect == :will_change {
    names = names_in(value).filter(name => is_effect(name))
    return if names.is_empty() { none } else { names.join(", ") }
  }

  seals = match (effect, keyword(value)) {
    (:opacity, _) =>
      is_below_one(text_of(value)) else fail not_one_of("a number or a percentage", property, value)
    (:isolation, "isolate") => true
    (:isolation, "auto") => false
    (:isolation, _) => fail not_one_of("auto or isolate", property, value)
    (:mix_blend_mode, word) => word != "normal"
    (_, word) => word != "none"
  }

  if seals { text_of(value) } else { none }
}

// It's empty unless the value is one word.
fn keyword(value: [Token]) -> Text {
  if value is [only] { only.keyword() else "" } else { "" }
}

fn not_one_of(choices: Str, property: Token, value: [Token]) -> tokens.Refusal {
  property.refusal("This {property.text} has to be {choices}, and not {excerpt(value)}.")
}

// It's none unless the text is a number or a percentage, as CSS writes them.
fn is_below_one(text: Str) -> Bool? {
  number = text.trim_suffix("%").lower_ascii()
  (mantissa, exponent) = number.cut('e')
  (whole, fraction) = unsigned(mantissa).cut('.')
  is_number = is_digits("{whole}{fraction else ""}")
    and fraction != ""
    and is_digits(unsigned(exponent else "0"))
  if not is_number { return none }

  // Only a number that's too large to hold can't be read.
  size = number.to_float() else return number.starts_with("-")

  // A browser keeps an opacity in 32 bits, where 0.99999999 is 1.
  F32(if text.ends_with("%") { size / 100.0 } else { size }) < 1.0
}

fn unsigned(text: Str) -> Str { text.strip_prefix("-") else text.trim_prefix("+") }

fn is_digits(text: Str) -> Bool {
  not text.is_empty() and text.bytes.all(byte => byte.is_digit())
}

// A browser drops a `will-change` that's anything else.
fn is_name_list(value: [Token]) -> Bool {
  if keyword(value) == "auto" { return true }
  value.size % 2 == 1 and every at, token in value {
    if at % 2 == 0 { is_listable(token) } else { token.text == "," }
  }
}

// A word that begins as a number does, or is only a hyphen, isn't a name.
fn is_listable(token: Token) -> Bool {
  token.keyword() is some(word)
    and word is not "auto" | "none" | "all" | "default" | "will-change"
    and token.text.trim_prefix("-").get(0) is not none | some('0'..='9')
}

fn names_in(list: [Token]) -> List<Text> {
  list.filter_map(token => if token.kind is :word(name) { some(name) } else { none })
}

fn is_effect(name: Str) -> Bool { effect_named(name) is not none }
