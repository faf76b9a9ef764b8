// The CSS that decides stacking, and what it means for one element.

pub type Position = static | relative | absolute | fixed | sticky

// Browsers keep a z-index in 32 bits.
pub const max_z_index = 2_147_483_647
pub type ZIndex = Int where -max_z_index - 1 <= it <= max_z_index

// Each of these seals an element. The values are ones that neither move nor hide its box. One that
// `anchors` is also where the absolute and fixed boxes inside it are measured from, which for
// `will-change` is up to the effects that it names. One that `shifts` may move its own box, with
// any other value.
pub table Effect  | property: Literal | value: Literal                | anchors: Bool | shifts: Bool {
  opacity         | "opacity"         | "0.99"                        | false         | false
  transform       | "transform"       | "scale(1)"                    | true          | true
  filter          | "filter"          | "blur(0)"                     | true          | false
  backdrop_filter | "backdrop-filter" | "blur(8px)"                   | true          | false
  will_change     | "will-change"     | "transform"                   | false         | false
  isolation       | "isolation"       | "isolate"                     | false         | false
  mix_blend_mode  | "mix-blend-mode"  | "multiply"                    | false         | false
  clip_path       | "clip-path"       | "inset(0)"                    | false         | false
  mask_image      | "mask-image"      | "linear-gradient(#000, #000)" | false         | false
  perspective     | "perspective"     | "800px"                       | true          | false
  translate       | "translate"       | "0"                           | true          | true
  rotate          | "rotate"          | "0deg"                        | true          | true
  scale           | "scale"           | "1"                           | true          | true
}

// The name is in any letter case.
pub fn effect_named(property: Str) -> Effect? {
  Effect.all.first_where(effect => property.lower_ascii() == "{effect.property}")
}

// An effect as an element has it, with a value that seals. For `will-change`, that's the names of
// other effects, with commas between them.
pub data Applied { effect: Effect, value: Text }

pub fn Effect.usual(self) -> Applied { Applied { effect: self, value: "{@value}" } }

pub fn Applied.declaration(self) -> Text { "{@effect.property}: {@value}" }

// The effects that it acts as.
pub fn Applied.acts_as(self) -> List<Effect> {
  if @effect != :will_change { return [@effect] }
  @value.split_text(", ").filter_map(name => effect_named(name))
}

// A z_index of none is `auto`.
pub data Style {
  position: Position = :static,
  z_index: ZIndex? = none,
  effects: List<Applied> = [],
}

// What an element competes with inside its group. An element that's `in_flow` has no number.
pub type Level = in_flow | numbered(ZIndex)

// Levels are painted by rank. The flow lies above every negative number, and below zero.
pub fn Level.rank(self) -> Int {
  match self {
    :in_flow => -1
    :numbered(z_index) => if z_index < 0 { z_index - 1 } else { z_index }
  }
}

pub proof fn ranks_follow_numbers(a: ZIndex, b: ZIndex) {
  claim (Level.numbered(a).rank() < Level.numbered(b).rank()) == (a < b)
  claim if a < 0 {
    Level.numbered(a).rank() < Level.in_flow.rank()
  } else {
    Level.numbered(a).rank() > Level.in_flow.rank()
  }
}

// Whether the element makes a stacking context.
pub fn Style.is_sealed(self) -> Bool {
  has_seal = match @position {
    :static => false
    :relative | :absolute => @z_index is not none
    :fixed | :sticky => true
  }

  has_seal or not @effects.is_empty()
}

pub fn Style.level(self) -> Level {
  claim (result is :in_flow) == (@position == :static and not @is_sealed())

  if @position != :static { return :numbered(@z_index else 0) }
  if @is_sealed() { :numbered(0) } else { :in_flow }
}

pub fn Style.ignores_z_index(self) -> Bool { @position == :static and @z_index is not none }

pub fn Style.applied(self, effect: Effect) -> Applied? {
  @effects.first_where(applied => applied.effect == effect)
}

// An effect that's already on keeps its value, and a new one gets the usual value.
pub fn Style.set_effect(edit self, effect: Effect, is_on: Bool) {
  claim self == Style { ..old self, effects: @effects }
  claim every other: Effect {
    @applied(other)
      == if other != effect {
        old @applied(other)
      } else if is_on {
        some(old @applied(effect) else effect.usual())
      } else {
        none
      }
  }

  wanted = if is_on { some(@applied(effect) else effect.usual()) } else { none }

  // Keeping one order means that styles with the same effects are equal.
  @effects = Effect.all.filter_map(other => if other == effect { wanted } else { @applied(other) })
}

// The style as CSS, without the defaults.
pub fn Style.declarations(self) -> List<Text> {
  var lines = List<Text>()
  if @position != :static { lines.push("position: {@position.name}") }
  if @z_index is some(z_index) { lines.push("z-index: {z_index}") }
  lines + @effects.map(applied => applied.declaration())
}

// The declarations that would each seal the element.
pub fn Style.seals(self) -> List<Text> {
  claim result.is_empty() == not @is_sealed()

  var lines = List<Text>()
  if @position is :fixed | :sticky { lines.push("position: {@position.name}") }
  if @position != :static and @z_index is some(z_index) { lines.push("z-index: {z_index}") }
  lines + @effects.map(applied => applied.declaration())
}
