// Questions that are made up on the spot, by styling the shop at random.
import random
import ./question { Question }
import ../model/boxes
import ../model/document { Document, Node }
import ../model/notation
import ../model/part { Part }
import ../model/style { Effect, Position, Style, ZIndex }

const shop = notation.literal(
  "0.body 1.header 2.nav 3.menu 1.main 2.banner 3.sticker 2.card 3.glow 3.tooltip 1.chat"
)

const pairs: List<(Part, Part)> = [
  (:menu, :banner), (:sticker, :menu), (:banner, :tooltip), (:menu, :chat), (:card, :glow),
  (:glow, :menu),
]

// Repeats make a choice likelier.
const positions: List<Position> = [
  :static, :static, :relative, :relative, :relative, :absolute, :absolute, :fixed, :sticky,
]

const z_indexes: List<ZIndex?> = [none, none, none, -1, 0, 1, 2, 10, 100, 9999]

// The everyday ones. The rest are only on the workbench.
const effects: List<Effect> = [
  :opacity, :transform, :filter, :backdrop_filter, :will_change, :isolation,
]

const max_redraws = 20

pub fn deal(seed: u32) -> Question {
  var rng = random.new(seed)
  pair = pairs[rng.below(pairs.size)]
  var question = draw(pair, edit rng)

  // Left to chance, the bigger number would nearly always win.
  if rng.below(2) == 0 {
    for _ in 0..max_redraws {
      if is_upset(question) { break }
      question = draw(pair, edit rng)
    }
  }

  question
}

// The page has just the pair and their ancestors.
fn draw(pair: (Part, Part), edit rng: random.Rng) -> Question {
  var nodes = List<Node>()
  for at in shop.lineage([pair.0, pair.1]) {
    nodes.push(Node {
      ..shop.nodes[at],
      style: if at == 0 { Style {} } else { draw_style(edit rng) },
    })
  }

  Question { document: Document.of(nodes) else panic("a tree's ancestors make a tree"), pair }
}

fn draw_style(edit rng: random.Rng) -> Style {
  var style = Style {
    position: positions[rng.below(positions.size)],
    z_index: z_indexes[rng.below(z_indexes.size)],
  }

  if rng.below(5) == 0 { style.set_effect(effects[rng.below(effects.size)], true) }

  style
}

// Whether the element with the smaller z-index is the one on top.
fn is_upset(question: Question) -> Bool {
  (first, second) =
    (z_index_of(question.document, question.pair.0), z_index_of(question.document, question.pair.1))
  if question.answer() == question.pair.0 { first < second } else { second < first }
}

fn z_index_of(document: Document, part: Part) -> Int {
  (document.style_of(part) else panic("a puzzle has its pair")).z_index else 0
}

test "a puzzle is about two elements of its page that overlap" (seed: u32) {
  Question { document, pair } = deal(seed)
  expect document.find(pair.0) is not none and document.find(pair.1) is not none
  expect boxes.overlap(document, pair.0, pair.1) is not none
}

test "neither the numbers nor the order of the buttons give puzzles away" {
  dealt = List.filled_by(400, seed => deal(u32(seed)))
  expect 160 < dealt.count(is_upset) < 280
  expect 140 < dealt.count(question => question.answer() == question.pair.0) < 260
}

test "a seed deals the puzzle that it always has" {
  expect notation.write(deal(6).document)
    == "0.body 1.main.fixed.z10 2.card.z9999.backdrop_filter 3.glow.z100.opacity"
}
