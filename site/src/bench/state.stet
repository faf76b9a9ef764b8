// What's on the workbench. Only these functions change it.
import extra/undo
import ../model/document { Change, Document }
import ../model/notation
import ../model/part { Part }

// `pair` is the two elements that are being compared.
pub data Setup { document: Document, pair: (Part, Part) }

const shop = Setup {
  document: notation.literal(
    "0.body 1.header.relative.backdrop_filter 2.nav 3.menu.absolute.z9999 1.main 2.banner.relative.z1 3.sticker.absolute.z5 2.glow.absolute 2.card.transform 3.tooltip.absolute.z100 1.chat.fixed.z50"
  ),
  pair: (:banner, :menu),
}

pub var setup = shop
var history = undo.History<Setup>.new()

var last_selected = Part.header

pub live document = @setup.document
pub live pair = @setup.pair

// The element whose styles are showing. Undo can bring back a page that lacks the last one chosen.
pub live selected = if @document.find(@last_selected) is none { @pair.0 } else { @last_selected }

pub live can_undo = @history.can_undo()
pub live can_redo = @history.can_redo()
pub live is_untouched = @setup == shop

pub fn select(part: Part) { @last_selected = part }

pub fn compare(first: Part, second: Part) {
  if first != second { @setup.pair = (first, second) }
}

// The element joins the one that was picked last, so any two picks in a row make a pair.
pub fn pick(part: Part) {
  compare(@pair.1, part)
  select(part)
}

// A change that `amends` the last one shares its step of Undo, as the digits of a number do.
// Returns false if it made no difference.
pub fn make(change: Change, amends: Bool = false) -> ignorable Bool {
  changed = @document.after(change) else return false
  if changed == @document { return false }
  if not amends { @history.record(@setup) }
  @setup.document = changed
  true
}

pub fn step_back() { @history.undo(edit @setup) }

pub fn step_forward() { @history.redo(edit @setup) }

pub fn start_over() { replace_setup(shop) }

// Puts a page on the workbench, and takes the reader there.
pub action show(next: Setup) {
  restart if running

  replace_setup(next)
  select(next.pair.0)
  await next_draw()
  Window.focus("bench")
  Window.scroll_to("bench")
}

fn replace_setup(next: Setup) {
  if next != @setup { @history.record(@setup) }
  @setup = next
}
