// What one declaration means for stacking.
import ./tokens { Token, excerpt, text_of }
import ./will_change
import ../model/style { Effect, Position, effect_named }
import ../model/typed { Typed }

// An effect's value is none if it doesn't seal.
pub type Setting = position(Position) | z_index(Typed) | effect(Effect, Text?)

// A name that the model leaves out, which is a property's own or one that a `will-change` gave.
pub data Skipped { name: Text, is_in_will_change: Bool = false }

// `setting` is none if the whole declaration is skipped.
pub data Meaning { setting: Setting? = none, skipped: List<Skipped> = [] }

// These take their value from the rest of the page, which isn't here.
const wide_keywords: List<Text> = [
  "inherit", "initial", "unset", "revert", "revert-layer", "revert-rule",
]

// `property` is a word, and `value` comes without its `!important`.
pub fn read(property: Token, value: [Token]) -> Meaning {
  name = property.keyword() else panic("a property is a word")
  effect = effect_named(name)
  if effect is none and name is not "position" | "z-index" {
    return skipped_whole(if property.is_custom_property() { property.text } else { name })
  }

  check_is_spelled_out(name, property, value)
  setting: Setting = match effect {
    some(:will_change) => return read_will_change(value)
    some(known) => :effect(known, sealing_value(known, property, value))
    none if name == "position" => :position(read_position(property, value))
    none => :z_index(read_z_index(property, value))
  }

  Meaning { setting }
}

fn skipped_whole(name: Str) -> Meaning { Meaning { skipped: [Skipped { name }] } }

fn check_is_spelled_out(name: Str, property: Token, value: [Token]) {
  if value.any(token => token.kind is :call(function) and function.lower_ascii() == "var") {
    fail property.refusal("This {name} uses var(). Write the value that it stands for.")
  }

  for token in value {
    if token.depth == property.depth and token.keyword() is some(word) and wide_keywords.has(word) {
      fail property.refusal("This {name} uses “{word}”. Write the value that it stands for.")
    }
  }
}

fn read_will_change(value: [Token]) -> Meaning {
  names = will_change.read(value) else return skipped_whole("will-change")
  Meaning {
    setting: :effect(:will_change, names.sealing_value()),
    skipped: names.others.map(name => Skipped { name, is_in_will_change: true }),
  }
}

fn read_position(property: Token, value: [Token]) -> Position {
  Position.from_name(keyword(value))
    else fail not_one_of("static, relative, absolute, fixed or sticky", property, value)
}

fn read_z_index(property: Token, value: [Token]) -> Typed {
  typed.read(if keyword(value) == "auto" { "auto" } else { text_of(value) })
    else fail not_one_of("auto or a whole number", property, value)
}

fn sealing_value(effect: Effect, property: Token, value: [Token]) -> Text? {
  seals = match (effect, keyword(value)) {
    (:opacity, _) =>
      is_below_one(text_of(value)) else fail not_one_of("a number or a percentage", property, value)
    (:isolation, "isolate") => true
    (:isolation, "auto") => false
    (:isolation, _) => fail not_one_of("auto or isolate", property, value)
    (:mix_blend_mode, word) => word != "normal"
    (_, word) => word != "none"
  }

  if seals { text_of(value) } else { none }
}

// It's empty unless the value is one word.
fn keyword(value: [Token]) -> Text {
  if value is [only] { only.keyword() else "" } else { "" }
}

fn not_one_of(choices: Str, property: Token, value: [Token]) -> tokens.Refusal {
  property.refusal("This {property.text} has to be {choices}, and not {excerpt(value)}.")
}

// It's none unless the text is a number or a percentage, as CSS writes them.
fn is_below_one(text: Str) -> Bool? {
  number = text.trim_suffix("%").lower_ascii()
  (mantissa, exponent) = number.cut('e')
  (whole, fraction) = unsigned(mantissa).cut('.')
  is_number = is_digits("{whole}{fraction else ""}")
    and fraction != ""
    and is_digits(unsigned(exponent else "0"))
  if not is_number { return none }

  // Only a number that's too large to hold can't be read.
  size = number.to_float() else return number.starts_with("-")

  // A browser keeps an opacity in 32 bits, where 0.99999999 is 1.
  F32(if text.ends_with("%") { size / 100.0 } else { size }) < 1.0
}

fn unsigned(text: Str) -> Str { text.strip_prefix("-") else text.trim_prefix("+") }

fn is_digits(text: Str) -> Bool {
  not text.is_empty() and text.bytes.all(byte => byte.is_digit())
}
