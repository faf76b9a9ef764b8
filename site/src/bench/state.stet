// What's on the workbench. Only these functions change it.
import extra/undo
import ../css/sheet { Sheet }
import ../model/document { Change, Document }
import ../model/notation
import ../model/part { Part }
import ../model/verdict
import ../words/loading { Note }

// `pair` is the two elements that are being compared.
pub data Setup { document: Document, pair: (Part, Part) }

pub const shop = Setup {
  document: notation.literal(
    "0.body 1.header.relative.backdrop_filter 2.nav 3.menu.absolute.z9999 1.main 2.banner.relative.z1 3.sticker.absolute.z5 2.glow.absolute 2.card.transform 3.tooltip.absolute.z100 1.chat.fixed.z50"
  ),
  pair: (:banner, :menu),
}

// The note on a loaded page stays with it through changes, and comes and goes with it in Undo.
data Step { setup: Setup, note: Note = Note {} }

var step = Step { setup: shop }
var history = undo.History<Step>.new()

// What's in the z-index field, and how things stood before its first key.
data Typing { text: Text, step: Step, history: undo.History<Step> }

var typing: Typing? = none
var last_selected = Part.header

pub live setup = @step.setup
pub live note = @step.note
pub live document = @setup.document
pub live pair = @setup.pair

// The element whose styles are showing. Undo can bring back a page that lacks the last one chosen.
pub live selected = if @document.find(@last_selected) is none { @pair.0 } else { @last_selected }

pub live can_undo = @history.can_undo()
pub live can_redo = @history.can_redo()
pub live is_untouched = @setup == shop
pub live typed_text = @typing?.text

pub fn select(part: Part) {
  finish_typing()
  @last_selected = part
}

pub fn compare(first: Part, second: Part) {
  finish_typing()
  if first != second { @step.setup.pair = (first, second) }
}

// The element joins the one that was picked last, so any two picks in a row make a pair.
pub fn pick(part: Part) {
  compare(@pair.1, part)
  select(part)
}

pub fn make(change: Change) {
  replace_setup(Setup { ..@setup, document: @document.after(change) else return }, next_note: @note)
}

pub fn load(loaded: Sheet) {
  next = Setup { document: loaded.document, pair: verdict.pair_for(loaded.document, @pair) }
  replace_setup(next, next_note: loading.note(loaded))
}

// Each key takes back what the last one did, so a number is one step of Undo. `change` is none if
// the text is refused, which leaves the page as it was before the first key.
pub fn type(text: Str, change: Change?) {
  start = @typing else Typing { text, step: @step, history: @history }
  @step = start.step
  @history = start.history
  if change is some(valid) { make(valid) }
  @typing = Typing { ..start, text }
}

// Any other change calls this too, since the field doesn't always lose the focus first.
pub fn finish_typing() { @typing = none }

pub fn step_back() {
  finish_typing()
  @history.undo(edit @step)
}

pub fn step_forward() {
  finish_typing()
  @history.redo(edit @step)
}

pub fn start_over() { replace_setup(shop) }

// Begins where the reader left off. It isn't a step of Undo.
pub fn resume(kept: Setup) { @step.setup = kept }

// Puts a page on the workbench, and takes the reader there.
pub action show(next: Setup) {
  restart if running

  replace_setup(next)
  select(next.pair.0)
  await next_draw()
  Window.focus("bench")
  Window.scroll_to("bench")
}

fn replace_setup(next: Setup, next_note: Note = Note {}) {
  finish_typing()
  if next != @setup { @history.record(@step) }
  @step = Step { setup: next, note: next_note }
}
