// The CSS that decides stacking, and what it means for one element.

pub type Position = static | relative | absolute | fixed | sticky

// Browsers keep a z-index in 32 bits.
pub const max_z_index = 2_147_483_647
pub type ZIndex = Int where -max_z_index - 1 <= it <= max_z_index

// Each of these seals an element. The values are ones that neither move nor hide its box. One that
// `anchors` is also where the absolute and fixed boxes inside it are measured from.
pub table Effect  | property: Literal | value: Literal                | anchors: Bool {
  opacity         | "opacity"         | "0.99"                        | false
  transform       | "transform"       | "scale(1)"                    | true
  filter          | "filter"          | "blur(0)"                     | true
  backdrop_filter | "backdrop-filter" | "blur(8px)"                   | true
  will_change     | "will-change"     | "transform"                   | true
  isolation       | "isolation"       | "isolate"                     | false
  mix_blend_mode  | "mix-blend-mode"  | "multiply"                    | false
  clip_path       | "clip-path"       | "inset(0)"                    | false
  mask_image      | "mask-image"      | "linear-gradient(#000, #000)" | false
  perspective     | "perspective"     | "800px"                       | true
  translate       | "translate"       | "0"                           | true
  rotate          | "rotate"          | "0deg"                        | true
  scale           | "scale"           | "1"                           | true
}

pub fn Effect.declaration(self) -> Text { "{@property}: {@value}" }

// A z_index of none is `auto`.
pub data Style { position: Position = :static, z_index: ZIndex? = none, effects: List<Effect> = [] }

// What an element competes with inside its group. An element that's `in_flow` has no number.
pub type Level = in_flow | numbered(ZIndex)

// Levels are painted by rank. The flow lies above every negative number, and below zero.
pub fn Level.rank(self) -> Int {
  match self {
    :in_flow => -1
    :numbered(z_index) => if z_index < 0 { z_index - 1 } else { z_index }
  }
}

pub proof fn ranks_follow_numbers(a: ZIndex, b: ZIndex) {
  claim (Level.numbered(a).rank() < Level.numbered(b).rank()) == (a < b)
  claim if a < 0 {
    Level.numbered(a).rank() < Level.in_flow.rank()
  } else {
    Level.numbered(a).rank() > Level.in_flow.rank()
  }
}

// Whether the element makes a stacking context.
pub fn Style.is_sealed(self) -> Bool {
  has_seal = match @position {
    :static => false
    :relative | :absolute => @z_index is not none
    :fixed | :sticky => true
  }

  has_seal or not @effects.is_empty()
}

pub fn Style.level(self) -> Level {
  claim (result is :in_flow) == (@position == :static and not @is_sealed())

  if @position != :static { return :numbered(@z_index else 0) }
  if @is_sealed() { :numbered(0) } else { :in_flow }
}

pub fn Style.ignores_z_index(self) -> Bool { @position == :static and @z_index is not none }

pub fn Style.set_effect(edit self, effect: Effect, is_on: Bool) {
  claim self == Style { ..old self, effects: @effects }
  claim every other: Effect {
    @effects.has(other) == if other == effect { is_on } else { old @effects.has(other) }
  }

  // Keeping one order means that styles with the same effects are equal.
  @effects = Effect.all.filter(other => if other == effect { is_on } else { @effects.has(other) })
}

// The style as CSS, without the defaults.
pub fn Style.declarations(self) -> List<Text> {
  var lines = List<Text>()
  if @position != :static { lines.push("position: {@position.name}") }
  if @z_index is some(z_index) { lines.push("z-index: {z_index}") }
  lines + @effects.map(effect => effect.declaration())
}

// The declarations that would each seal the element.
pub fn Style.seals(self) -> List<Text> {
  claim result.is_empty() == not @is_sealed()

  var lines = List<Text>()
  if @position is :fixed | :sticky { lines.push("position: {@position.name}") }
  if @position != :static and @z_index is some(z_index) { lines.push("z-index: {z_index}") }
  lines + @effects.map(effect => effect.declaration())
}
