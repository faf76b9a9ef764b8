// The essay's chapters. Backticks mark code.
import ./question { Question }
import ./switches { Switch, effect_switch, position_switch, z_index_switch }
import ../model/notation { literal }

pub type Controls = switches(List<Switch>) | tree

// The reader sees `setup` before predicting, and `moral` afterward.
pub data Lesson {
  key id: Literal,
  title: Text,
  setup: Text,
  question: Question,
  controls: Controls,
  moral: Text,
}

pub const all: List<Lesson> = [ties, position, seal, versions, negative, moving]

const ties = Lesson {
  id: "ties",
  title: "Start with no numbers",
  setup: "A browser paints a page the way you’d make a collage: one piece at a time, each over the last. So every stacking bug is a question about a single list, the paint order. Here’s a page with no `z-index` at all. Its CSS is nested and ordered just as its HTML is.",
  question: Question {
    document: literal("0.body 1.header.relative 2.menu.absolute 1.main 2.banner.relative 2.card"),
    pair: (:menu, :banner),
  },
  controls: :switches([
    z_index_switch(:menu, 1),
    z_index_switch(:banner, 1),
    Switch {
      label: "`.header` last in the HTML",
      on: :move(:header, :body, none),
      off: :move(:header, :body, :main),
    },
  ]),
  moral: "Ordinary boxes, the ones in the flow, are painted first. Positioned ones go over them, and take along any ordinary boxes that they hold. Without a number, they all count as 0. Ties follow document order, and headers come early in a document, which is why it’s always the menu that hides. Here a `z-index` of 1 is all that it needs.",
}

const position = Lesson {
  id: "position",
  title: "A number needs a position",
  setup: "Somebody has been here before you, and has given the banner a 999. The menu has no number at all.",
  question: Question {
    document: literal("0.body 1.header 2.menu.absolute 1.main 2.banner.z999 2.card"),
    pair: (:menu, :banner),
  },
  controls: :switches([position_switch(:banner, :relative), z_index_switch(:menu, 1000)]),
  moral: "On an ordinary block, `z-index` does nothing until there’s a `position` too. Give the banner one and its 999 wakes up. Answer with 1000 and you win again. This is how the habit forms, since a bigger number works just often enough.",
}

const seal = Lesson {
  id: "seal",
  title: "The seal",
  setup: "Now for the page that we began with. The menu has 9999, the banner has 1, and both are positioned. A designer has also faded the header by one percent, which nobody can see.",
  question: Question {
    document: literal(
      "0.body 1.header.relative.opacity 2.menu.absolute.z9999 1.main 2.banner.relative.z1 2.card"
    ),
    pair: (:menu, :banner),
  },
  controls: :switches([
    effect_switch(:header, :opacity),
    effect_switch(:header, :transform),
    effect_switch(:header, :will_change),
    position_switch(:header, :sticky, otherwise: :relative),
    z_index_switch(:header, 0),
  ]),
  moral: "To fade an element, a browser paints it with all of its children as one picture, and then fades the picture. Nothing from outside can get in between the parts of a picture, so the header and its menu are sealed into one layer. CSS calls that a stacking context. Every one of those switches makes one, and the menu only gets out when they’re all off.",
}

const versions = Lesson {
  id: "versions",
  title: "Read them like version numbers",
  setup: "A `z-index` on a positioned element is a seal as well, so a real page has many groups. Here the menu has a modest 1, and it meets the banner’s sticker, which has 9999.",
  question: Question {
    document: literal(
      "0.body 1.header.relative.z3 2.menu.absolute.z1 1.banner.relative.z2 2.sticker.absolute.z9999"
    ),
    pair: (:sticker, :menu),
  },
  controls: :switches([z_index_switch(:header, 3), z_index_switch(:banner, 2)]),
  moral: "The menu is really at 3.1 and the sticker is at 2.9999, and version 3.1 is the later one. Go down from `body` to each element, counting only the sealed ancestors, and the first place where the two paths part settles everything. No number after that is ever looked at. (For a box in the flow, also count the positioned ancestor that takes it along.) So when something hides, the one to change is usually an ancestor.",
}

const negative = Lesson {
  id: "negative",
  title: "Below zero",
  setup: "Seals hold things up as well as down. This glow is meant to sit behind its card, so it has a `z-index` of −1. Later, someone gave the card a `transform` for a hover effect.",
  question: Question {
    document: literal("0.body 1.header 1.main 2.card.relative.transform 3.glow.absolute.z-1"),
    pair: (:card, :glow),
  },
  controls: :switches([effect_switch(:card, :transform), effect_switch(:main, :isolation)]),
  moral: "A negative number sinks to the floor of its group, and the floor is the group’s own background. Take away the `transform` and the glow falls through the card, and right through `.main` too. To catch it, put a seal where you want the floor to be. That’s what `isolation: isolate` is for: it seals, and does nothing else.",
}

const moving = Lesson {
  id: "moving",
  title: "Move out",
  setup: "Sometimes the seal has to stay, because that card really does need its `transform`. Its tooltip is going for the strongest thing that it knows, `position: fixed` with a huge number.",
  question: Question {
    document: literal(
      "0.body 1.header 1.main 2.banner.relative.z1 2.card.transform 3.tooltip.fixed.z9999"
    ),
    pair: (:tooltip, :banner),
  },
  controls: :tree,
  moral: "No style on the tooltip can get it out, because a group is made of whatever is inside an element in the HTML. What’s left is to stop being inside. That’s all that a portal does in React, or a teleport in Vue: it puts the tooltip at the end of `body`, where its number finally counts.",
}
