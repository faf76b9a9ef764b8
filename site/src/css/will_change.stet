// The list of names in a `will-change`.
import ./tokens { Token }
import ../model/part { begins_as_a_name }
import ../model/style { effect_named }

// The effects are as they were written, and the others are in lower case.
pub data Names { effects: List<Text> = [], others: List<Text> = [] }

const reserved: List<Text> = ["auto", "none", "all", "default", "will-change"]

// It's none for a list that a browser drops, which is anything but `auto` alone, or single names
// with one comma between each two.
pub fn read(value: [Token]) -> Names? {
  var names = Names {}
  if value is [only] and only.keyword() == "auto" { return names }
  if value.size % 2 == 0 { return none }

  for at in 0..value.size by 2 {
    if at > 0 and value[at - 1].text != "," { return none }
    :word(name) = value[at].kind else return none
    if reserved.has(name.lower_ascii()) or not begins_as_a_name(value[at].text) { return none }
    if effect_named(name) is none {
      names.others.push(name.lower_ascii())
    } else {
      names.effects.push(name)
    }
  }

  names
}

// The value that the model keeps. It's none if nothing in the list seals.
pub fn Names.sealing_value(self) -> Text? {
  if @effects.is_empty() { none } else { @effects.join(", ") }
}

expect read(tokens.of("TOP, Opacity, contain"))
  == Names { effects: ["Opacity"], others: ["top", "contain"] }

expect read(tokens.of("AUTO")) == Names {}
