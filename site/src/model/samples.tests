// Documents for generated tests.
import random
import ./document { Document, Node }
import ./part { Part, shop_parts }
import ./style { Effect, Position, Style, ZIndex, max_z_index }

pub type ShopPart = Part where it is not :own(_)

// There are few numbers, so that ties are common.
const z_indexes: List<ZIndex?> = [none, none, none, -2, -1, 0, 1, 2, max_z_index, -max_z_index - 1]

// A page of every part of the shop, whose shape and styles are drawn from the seed.
pub fn sample(seed: u32) -> Document {
  var rng = random.new(seed), parts = shop_parts.filter(part => part != :body)
  rng.shuffle(edit parts)
  draw_page(parts, edit rng)
}

// A reader's page, of 1 to 24 elements. Some have the shop's names, or nearly.
pub fn own_sample(seed: u32) -> Document {
  var rng = random.new(seed), selectors = shop_parts[1..].map(part => part.selector())
  for name in ["main", "body-", "tag-a", "_"] {
    selectors.extend([name, "#{name}", ".{name.upper_ascii()}"])
  }

  selectors.push(".{"w".repeat(40)}")
  rng.shuffle(edit selectors)
  selectors.truncate(rng.below(selectors.size + 1))
  selectors.push(".body")
  var nodes = draw_page(selectors.map(selector => named(selector)), edit rng).nodes
  for edit node in nodes {
    for edit applied in node.style.effects {
      if rng.below(3) > 0 { applied.value = own_value(applied.effect) }
    }
  }

  Document.of(nodes) else panic("a sample is a tree")
}

// A browser takes each of these. Some would hide their box, and some are hard to quote.
table own_value(effect: Effect) -> Text {
  :opacity         => "0%"
  :transform       => "translate(-50%, calc(1px + 2em)) scale(0)"
  :filter          => "url(a;b}/*.svg#c)"
  :backdrop_filter => "BLUR(.5em)"
  :will_change     => "Opacity, clip-path"
  :isolation       => `\69solate`
  :mix_blend_mode  => "screen"
  :clip_path       => "circle(0)"
  :mask_image      => "url(\"a;b}&compare=+  <b>`%2_41~é😀\\\".png\")"
  :perspective     => "1px"
  :translate       => "-900px 0"
  :rotate          => "x 90deg"
  :scale           => "0"
}

pub fn named(selector: Str) -> Part {
  Part.from_selector(selector) else panic("not a selector: {selector}")
}

fn draw_page(parts: [Part], edit rng: random.Rng) -> Document {
  var nodes: List<Node> = [Node { depth: 0, part: :body }]
  for part in parts {
    deepest = Int(nodes[nodes.size - 1].depth) + 1
    depth = if rng.below(2) == 0 { deepest } else { 1 + rng.below(deepest) }
    nodes.push(Node { depth: u8(depth), part, style: draw_style(edit rng) })
  }

  Document.of(nodes) else panic("a sample is a tree")
}

// A page that lacks some parts, as a chapter's does. It has from one to six elements.
pub fn small_sample(seed: u32) -> Document {
  Document.of(sample(seed).nodes[..=seed % 6]) else panic("the start of a tree is a tree")
}

fn draw_style(edit rng: random.Rng) -> Style {
  var style = Style { z_index: z_indexes[rng.below(z_indexes.size)] }
  if rng.below(3) > 0 { style.position = Position.all[rng.below(Position.all.size)] }
  if rng.below(5) == 0 {
    for _ in 0..=rng.below(3) {
      style.set_effect(Effect.all[rng.below(Effect.all.size)], true)
    }
  }

  style
}

test "the samples have elements that only their effects seal, by one effect and by several" {
  styles = List
    .filled_by(60, seed => sample(u32(seed)))
    .flat_map(document => document.nodes.map(node => node.style))
    .filter(style => style.position == :static)
  for size in 1..=3 {
    expect styles.count(style => style.effects.size == size) >= 3
  }
}
