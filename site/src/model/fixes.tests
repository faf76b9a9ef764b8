import ./part { shop_parts }
import ./notation { literal }
import ./samples { ShopPart, own_sample, sample, small_sample }
import ./side_effects { Covering }
import ./style { Effect, Position }
import ./verdict

const sealed_header = literal("0.body 1.header.opacity 2.menu.absolute.z9999 1.banner.relative.z1")

test "a sealed menu's fixes never touch its own number" {
  expect to_lift(sealed_header, :menu, :banner).map(fix => fix.change) == [
    :raise(:header, 2),
    :set_effect(:header, :opacity, false),
    :set_z_index(:banner, -1),
    :set_position(:banner, :static),
    :move(:menu, :body, none),
    :move(:header, :banner, none),
    :move(:banner, :header, none),
  ]
}

test "a fix says which other overlapping pairs it swaps, and one that upsets others comes later" {
  document =
    literal("0.body 1.banner.relative.z3 1.tooltip.absolute.z2 1.chat.fixed.z2 1.menu.absolute.z1")
  expect to_lift(document, :menu, :banner)[..2] == [
    Fix {
      change: :set_z_index(:menu, 3),
      side_effects: [Covering { upper: :menu, lower: :chat }],
      warned_of: [],
    },
    Fix {
      change: :set_z_index(:banner, none),
      side_effects: [Covering { upper: :tooltip, lower: :banner }],
      warned_of: [],
    },
  ]
  expect to_lift(document, :menu, :banner)[2..]
    .any(fix => fix.change == :move(:menu, :banner, none))
}

test "removing an effect is no fix while another one still seals the element" {
  twice_sealed = literal("0.body 1.header.opacity.filter 2.menu.absolute.z9 1.banner.relative.z1")
  expect to_lift(twice_sealed, :menu, :banner).map(fix => fix.change) == [
    :raise(:header, 2),
    :set_z_index(:banner, -1),
    :set_position(:banner, :static),
    :move(:menu, :body, none),
    :move(:header, :banner, none),
    :move(:banner, :header, none),
  ]

  once_sealed = twice_sealed.after(:set_effect(:header, :opacity, false)) else panic("it's there")
  expect to_lift(once_sealed, :menu, :banner)[..2].map(fix => fix.change)
    == [:raise(:header, 2), :set_effect(:header, :filter, false)]
}

test "the largest z-index can't be outbid" {
  document = literal("0.body 1.menu.absolute.z1 1.banner.relative.z2147483647")
  expect not to_lift(document, :menu, :banner).any(fix => fix.change is :set_z_index(:menu, _))
}

// The raise as README.md gives it. It doesn't try the raise, and so also checks that one can only
// fail when the element on top is inside the loser.
fn expected_raise(document: Document, chosen: Part, other: Part) -> Change? {
  settled = try verdict.between(document, chosen, other)
  (winner, loser) = (document.nodes[settled.upper_rival].style, document.nodes[settled.lower_rival])
  if loser.part == :body or loser.style.position != :static { return none }
  if document.is_within(settled.upper, settled.lower_rival) { return none }

  positioned = document.after(:set_position(loser.part, :relative)) else panic("it's there")
  if painted(positioned).last_where(part => part == chosen or part == other) == chosen {
    return none
  }

  number = if winner.position == :static { 0 } else { winner.z_index else 0 }
  :raise(loser.part, try ZIndex.of(Int(number) + 1))
}

test "nothing lifts the body" { expect to_lift(sealed_header, :body, :menu).is_empty() }

test "each fix puts the element later in the paint order" (
  seed: u32,
  chosen: ShopPart,
  other: ShopPart,
) {
  document = sample(seed)
  for fix in to_lift(document, chosen, other) {
    changed = document.after(fix.change) else panic("a fix can be made")
    stack = painted(changed)
    expect (stack.find(chosen) else -1) > (stack.find(other) else stack.size)
  }
}

fn painted(document: Document) -> List<Part> {
  paint.order(document).map(at => document.nodes[at].part)
}

// Every pair of boxes that overlap, as read from the picture. The body lies under them all, and no
// change turns that over.
const overlapping: List<(Part, Part)> = [
  (:header, :nav), (:header, :menu), (:menu, :main), (:menu, :banner), (:menu, :sticker),
  (:menu, :glow), (:menu, :chat), (:main, :banner), (:main, :sticker), (:main, :card),
  (:main, :glow), (:main, :tooltip), (:main, :chat), (:banner, :sticker), (:banner, :tooltip),
  (:card, :glow), (:card, :tooltip), (:glow, :tooltip),
]

// The other overlapping pairs that one paint order has the other way round from another.
fn turned_over(before: [Part], after: [Part], chosen: Part, other: Part) -> List<Covering> {
  all_overlap = before.any(part => not shop_parts.has(part))
  var found = List<Covering>()
  for place, upper in after {
    for lower in after[..place] {
      if (upper, lower) == (chosen, other) { continue }
      if not all_overlap
          and not overlapping.has((upper, lower))
          and not overlapping.has((lower, upper)) {
        continue
      }

      if (before.find(upper) else 0) < (before.find(lower) else 0) {
        found.push(Covering { upper, lower })
      }
    }
  }

  found
}

test "a fix lists each overlap that it turns over, once" (
  seed: u32,
  chosen: ShopPart,
  other: ShopPart,
) {
  document = sample(seed)
  for fix in to_lift(document, chosen, other) {
    changed = document.after(fix.change) else panic("a fix can be made")
    expected = turned_over(painted(document), painted(changed), chosen, other)
    expect fix.side_effects.size == expected.size
    expect expected.all(swap => fix.side_effects.has(swap))
  }
}

// What a reader would call the idea behind a change. It's not worked out by `are_alike`.
fn idea(change: Change) -> Text {
  match change {
    :set_position(part, _) => "position {part.name()}"
    :set_z_index(part, _) => "renumber {part.name()}"
    :set_effect(part, _, true) => "seal {part.name()}"
    :set_effect(part, effect, false) => "take {effect.name} off {part.name()}"
    :raise(part, _) => "raise {part.name()}"
    :move(part, _, _) => "move {part.name()}"
  }
}

// Whether it's a last resort, and how many overlaps it turns over in favor of some other element.
fn cost(document: Document, change: Change, chosen: Part, other: Part) -> (Bool, Size) {
  changed = document.after(change) else panic("the change can be made")
  is_last_resort = match change {
    :move(part, :body, _) => part != chosen
    :move(..) => true
    else => false
  }

  swaps = turned_over(painted(document), painted(changed), chosen, other)
  (is_last_resort, swaps.count(swap => swap.upper != chosen))
}

// After the raise, if one is due, it holds the suggestions up against every single change.
fn expect_the_best_of_each_idea(document: Document, chosen: Part, other: Part) {
  var least = Map<Text, (Bool, Size)>()
  for change in every_change(document) {
    changed = document.after(change) else continue
    if not covers(changed, chosen, other) { continue }
    price = cost(document, change, chosen, other)
    least[idea(change)] = if least.get(idea(change)) is some(known) and known < price {
      known
    } else {
      price
    }
  }

  var suggested = to_lift(document, chosen, other).map(fix => fix.change)
  if expected_raise(document, chosen, other) is some(raise) {
    expect suggested.first() == raise
    _ = suggested.remove(0)
  }

  expect suggested.map(idea).sorted() == least.keys().sorted()
  costs = suggested.map(change => cost(document, change, chosen, other))
  expect costs == costs.sorted()
  for at, change in suggested { expect least.get(idea(change)) == costs[at] }
}

test "whatever single change works, the gentlest like it is suggested, once and in order" (
  seed: u32,
  a: ShopPart,
  b: ShopPart,
) {
  document = sample(seed)
  (chosen, other) = if covers(document, a, b) { (b, a) } else { (a, b) }
  expect_the_best_of_each_idea(document, chosen, other)
}

test "that holds for every pair on a small page too" (seed: u32) {
  document = small_sample(seed)
  stack = painted(document)
  for place, other in stack {
    for chosen in stack[..place] { expect_the_best_of_each_idea(document, chosen, other) }
  }
}

test "and on a reader's page, where every box overlaps every other" (seed: u32, a: u8, b: u8) {
  set_time_limit(2m)
  document = own_sample(seed)
  stack = painted(document)
  (first, second) = (a % stack.size, b % stack.size)
  expect_the_best_of_each_idea(document, stack[min(first, second)], stack[max(first, second)])
}

fn every_change(document: Document) -> List<Change> {
  z_indexes: List<ZIndex?> = [
    none, -2_147_483_648, -2_147_483_647, -50, -3, -2, -1, 0, 1, 2, 3, 50, 2_147_483_646,
    2_147_483_647,
  ]
  var changes = List<Change>()
  for part in document.parts() {
    for z_index in z_indexes { changes.push(:set_z_index(part, z_index)) }
    for position in Position.all { changes.push(:set_position(part, position)) }
    for effect in Effect.all {
      changes.extend([:set_effect(part, effect, true), :set_effect(part, effect, false)])
    }

    for target in document.parts() {
      changes.push(:move(part, target, none))
      at = document.find(target) else 0
      if at > 0 {
        changes.push(:move(part, document.nodes[document.parent(at)].part, target))
      }
    }
  }

  changes
}
