// The workbench's page as CSS, which a reader can copy, edit or replace.
import browser
import extra/code_view
import ./state
import ./undo_key { FieldText }
import ../css/sheet
import ../css/tokens { Refusal }
import ../words/listing

live listed = listing.of(state.document, state.document.parts())

// It's drawn even while it's closed, so that it keeps what the reader wrote.
pub view OwnPage(is_open: Bool) {
  var field = FieldText(@listed)
  var refusal: Refusal? = none

  // What was last put in the box for the reader, and the listing of what they last loaded from it.
  var given = @listed
  var loaded: Text? = none

  // The reader's own text, once the box has had to follow the workbench.
  var set_aside: Text? = none

  task follow {
    restart on @listed, is_open

    if is_open and @loaded == @listed { return }
    if @field.text != @given { @set_aside = @field.text }
    rewrite(@listed)
    @given = @listed
  }

  fn bring_back() {
    older = @set_aside.take() else return
    if @field.text != @given { @set_aside = @field.text }
    rewrite(older)
  }

  fn rewrite(next: Str) {
    @field.rewrite(next)
    @loaded = none
    @refusal = none
  }

  fn load() {
    @loaded = none
    page = sheet.read(@field.text) catch reason {
      @refusal = reason
      return
    }

    state.load(page)
    @loaded = @listed
    @refusal = none
  }

  if is_open {
    <form class="own-page" on.submit={load()} on.input={@loaded = none}>
      <p class="muted">
        "Write a rule for each element, nested and ordered as your HTML is, and name each by one class, id or tag. Tab indents, so press Escape first to leave the box."
      </p>
      <TextBox field={edit @field} is_invalid={@refusal is not none}/>
      <div class="row">
        <button class="primary small">"Load"</button>
        if @set_aside is not none {
          <button type="button" class="link" on.click={bring_back()}>
            "Bring back what I wrote"
          </button>
        }
        <span class="success" role="status">
          if @loaded is not none { "Loaded." }
        </span>
      </div>
      if @refusal is some(refusal) {
        <p class="danger" role="alert">"Line {refusal.line}: {refusal.reason}"</p>
      }
    </form>
  }
  <div class="load-note" role="status">
    for remark in state.note.remarks { <p>{remark}</p> }
    if state.note.warning is some(warning) { <p class="caution">{warning}</p> }
  </div>
}

// A rewrite replaces the field, and the new one is scrolled as the old one was.
view TextBox(edit field: FieldText, is_invalid: Bool) {
  var scroll = (0.0, 0.0)

  fn keep_scroll(text_area: Element) {
    frame = text_area.closest(".code-field") else panic("a code field scrolls in its frame")
    frame.scroll_to(@scroll.0, @scroll.1)
    frame.on_scroll(_ => @scroll = (frame.scroll_left, frame.scroll_top))
  }

  <code_view.CodeField
    key={@field.rewrites}
    aria-label="The page as CSS"
    aria-invalid={is_invalid}
    language="css"
    value={edit @field.text}
    on.mount={keep_scroll(element)}
  />
}
