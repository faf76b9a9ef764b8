import ./notation { literal }
import ./document { Node }
import ./style { Applied, Effect }

fn named(page: Str, change: Change) -> List<Part> {
  before = literal(page)
  warned_of(before, change, before.after(change) else panic("the change can be made"))
}

test "a move names the element alone, even if it keeps its parent" {
  page = "0.body 1.header.relative 2.menu.absolute 2.chat.fixed 1.card.transform"
  expect named(page, :move(:header, :card, none)) == [:header]
  expect named(page, :move(:header, :body, none)) == [:header]
}

test "a new position names the element alone, unless it's between static and relative" {
  for was in Position.all {
    for now in Position.all {
      expected: List<Part> = match (was, now) {
        (:static, :relative) | (:relative, :static) => [:menu]
        else => if was == now { [] } else { [:header] }
      }

      page = "0.body 1.header.{was.name} 2.nav.sticky 2.menu.absolute 2.chat.fixed"
      expect named(page, :set_position(:header, now)) == expected
    }
  }
}

test "a raise names what position: relative would" {
  for was in Position.all {
    expected: List<Part> = match was {
      :static => [:menu]
      :relative => []
      else => [:header]
    }

    page = "0.body 1.header.{was.name} 2.nav.sticky 2.menu.absolute 2.chat.fixed"
    expect named(page, :raise(:header, 1)) == expected
  }
}

test "eight effects anchor the absolute and fixed boxes inside them, and no others" {
  inside = "2.chat.fixed 2.nav 3.menu.absolute 2.card.relative 2.banner.sticky 1.glow.absolute"
  for effect in Effect.all {
    expected: List<Part> = if effect is :opacity | :isolation | :mix_blend_mode | :clip_path
        | :mask_image {
      []
    } else {
      [:chat, :menu]
    }

    expect named("0.body 1.header {inside}", :set_effect(:header, effect, true)) == expected
    expect named("0.body 1.header.{effect.name} {inside}", :set_effect(:header, effect, false))
      == expected
  }
}

test "a box isn't named while it has a nearer anchor, or another reason for the same one" {
  removal = Change.set_effect(:header, :filter, false)
  inside = "3.menu.absolute 3.chat.fixed"
  expect named("0.body 1.header.filter 2.nav.relative {inside}", removal) == [:chat]
  expect named("0.body 1.header.filter.sticky 2.nav {inside}", removal) == [:chat]
  expect named("0.body 1.header.filter 2.nav.will_change {inside}", removal).is_empty()
  expect named("0.body 1.header.filter.transform 2.nav {inside}", removal).is_empty()
}

test "an element isn't its own anchor, and a z-index anchors nothing" {
  page = "0.body 1.header.fixed.transform.z1 2.menu.absolute"
  expect named(page, :set_effect(:header, :transform, false)).is_empty()
  expect named(page, :set_z_index(:header, none)).is_empty()
}

test "will-change anchors only if an effect that it names would" {
  for (value, anchors) in [
    ("opacity", false),
    ("clip-path, isolation", false),
    ("scale", true),
    ("opacity, Filter", true),
  ] {
    var nodes = literal("0.body 1.header 2.menu.absolute").nodes
    nodes[1].style.effects = [Applied { effect: :will_change, value }]
    before = Document.of(nodes) else panic("it's a tree")
    removal = Change.set_effect(:header, :will_change, false)
    after = before.after(removal) else panic("the change can be made")
    expect warned_of(before, removal, after) == if anchors { [Part.menu] } else { [] }
  }
}
