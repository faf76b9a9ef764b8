// The essay's chapters. Backticks mark code.
import ./question { Question }
import ../model/notation { literal }

// The reader sees `setup` before predicting, and `moral` afterward.
pub data Lesson { key id: Literal, title: Text, setup: Text, question: Question, moral: Text }

pub const all: List<Lesson> = [ties]

const ties = Lesson {
  id: "ties",
  title: "Start with no numbers",
  setup: "A browser paints a page the way you’d make a collage: one piece at a time, each over the last. So every stacking bug is a question about a single list, the paint order. Here’s a page with no `z-index` at all. Its CSS is nested and ordered just as its HTML is.",
  question: Question {
    document: literal("0.body 1.header.relative 2.menu.absolute 1.main 2.banner.relative 2.card"),
    pair: (:menu, :banner),
  },
  moral: "Ordinary boxes, the ones in the flow, are painted first. Positioned ones go over them, and without a number they all count as 0. Ties follow document order, and headers come early in a document, which is why it’s always the menu that hides. Here a `z-index` of 1 is all that it needs.",
}
