import ./notation { literal }
import ./samples { sample }

const sealed_header = literal("0.body 1.header.opacity 2.menu.absolute.z9999 1.banner.relative.z1")

test "a sealed menu's fixes never touch its own number" {
  expect to_lift(sealed_header, :menu, :banner).map(fix => fix.change) == [
    :set_effect(:header, :opacity, false),
    :set_z_index(:banner, -1),
    :set_position(:banner, :static),
    :move(:menu, :body, none),
    :move(:header, :banner, none),
    :move(:banner, :header, none),
  ]
}

test "a fix says which other overlapping pairs it swaps, and one that upsets others comes later" {
  document =
    literal("0.body 1.banner.relative.z3 1.tooltip.absolute.z2 1.chat.fixed.z2 1.menu.absolute.z1")
  expect to_lift(document, :menu, :banner)[..2] == [
    Fix { change: :set_z_index(:menu, 3), side_effects: [Covering { upper: :menu, lower: :chat }] },
    Fix {
      change: :set_z_index(:banner, none),
      side_effects: [Covering { upper: :tooltip, lower: :banner }],
    },
  ]
  expect to_lift(document, :menu, :banner)[2..]
    .any(fix => fix.change == :move(:menu, :banner, none))
}

test "removing an effect is no fix while another one still seals the element" {
  twice_sealed = literal("0.body 1.header.opacity.filter 2.menu.absolute.z9 1.banner.relative.z1")
  expect to_lift(twice_sealed, :menu, :banner).map(fix => fix.change) == [
    :set_z_index(:banner, -1),
    :set_position(:banner, :static),
    :move(:menu, :body, none),
    :move(:header, :banner, none),
    :move(:banner, :header, none),
  ]

  once_sealed = twice_sealed.after(:set_effect(:header, :opacity, false)) else panic("it's there")
  expect to_lift(once_sealed, :menu, :banner)[0].change == :set_effect(:header, :filter, false)
}

test "the largest z-index can't be outbid" {
  document = literal("0.body 1.menu.absolute.z1 1.banner.relative.z2147483647")
  expect not to_lift(document, :menu, :banner).any(fix => fix.change is :set_z_index(:menu, _))
}

test "nothing lifts the body" { expect to_lift(sealed_header, :body, :menu).is_empty() }

test "each fix puts the element later in the paint order" (seed: u32, chosen: Part, other: Part) {
  document = sample(seed)
  for fix in to_lift(document, chosen, other) {
    changed = document.after(fix.change) else panic("a fix can be made")
    stack = paint.order(changed).map(at => changed.nodes[at].part)
    expect (stack.find(chosen) else -1) > (stack.find(other) else stack.size)
  }
}

test "whatever single change works, one like it is suggested" (
  seed: u32,
  chosen: Part,
  other: Part,
) {
  document = sample(seed)
  if covers(document, chosen, other) { return }

  fixes = to_lift(document, chosen, other)
  for change in every_change(document) {
    changed = document.after(change) else continue
    if covers(changed, chosen, other) { expect fixes.any(fix => are_alike(fix.change, change)) }
  }
}

fn every_change(document: Document) -> List<Change> {
  z_indexes: List<ZIndex?> = [none, -2_147_483_648, -50, -2, -1, 0, 1, 2, 50, 2_147_483_647]
  var changes = List<Change>()
  for part in Part.all {
    for z_index in z_indexes { changes.push(:set_z_index(part, z_index)) }
    for position in Position.all { changes.push(:set_position(part, position)) }
    for effect in Effect.all {
      changes.extend([:set_effect(part, effect, true), :set_effect(part, effect, false)])
    }

    for target in Part.all {
      changes.push(:move(part, target, none))
      at = document.find(target) else 0
      if at > 0 {
        changes.push(:move(part, document.nodes[document.parent(at)].part, target))
      }
    }
  }

  changes
}
