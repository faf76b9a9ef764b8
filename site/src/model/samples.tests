// Documents for generated tests.
import random
import ./document { Document, Node }
import ./part { Part }
import ./style { Effect, Position, Style, ZIndex, max_z_index }

// There are few numbers, so that ties are common.
const z_indexes: List<ZIndex?> = [none, none, none, -2, -1, 0, 1, 2, max_z_index, -max_z_index - 1]

// A page of every part, whose shape and styles are drawn from the seed.
pub fn sample(seed: u32) -> Document {
  var rng = random.new(seed), parts = Part.all.filter(part => part != :body)
  rng.shuffle(edit parts)

  var nodes: List<Node> = [Node { depth: 0, part: :body }]
  for part in parts {
    deepest = Int(nodes[nodes.size - 1].depth) + 1
    depth = if rng.below(2) == 0 { deepest } else { 1 + rng.below(deepest) }
    var style = Style { z_index: z_indexes[rng.below(z_indexes.size)] }
    if rng.below(3) > 0 { style.position = Position.all[rng.below(Position.all.size)] }
    if rng.below(5) == 0 {
      style.set_effect(Effect.all[rng.below(Effect.all.size)], true)
    }

    nodes.push(Node { depth: u8(depth), part, style })
  }

  Document.of(nodes) else panic("a sample is a tree")
}
