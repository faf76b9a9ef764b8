// The workbench's page as CSS, which a reader can copy, edit or replace.
import browser
import extra/code_view
import ./draft { Draft }
import ./state
import ./undo_key { FieldText }
import ../css/sheet
import ../words/listing

live listed = listing.of(state.document, state.document.parts())

// It's drawn even while it's closed, so that it keeps what the reader wrote.
pub view OwnPage(is_open: Bool) {
  var draft = Draft(@listed)

  // The page that the box stands for. It keeps the reader's text until that changes or it's closed.
  var followed = @listed

  task follow {
    restart on @listed, is_open

    if is_open and @followed == @listed { return }
    @draft.give(@listed)
    @followed = @listed
  }

  fn load() {
    page = sheet.read(@draft.field.text) catch refusal {
      @draft.outcome = :refused(refusal)
      return
    }

    state.load(page)
    @draft.outcome = :loaded
    @followed = @listed
  }

  if is_open {
    <form class="own-page" on.submit={load()} on.input={@draft.mark_edited()}>
      <p class="muted">
        "Write a rule for each element, nested and ordered as your HTML is, and name each by one class, id or tag. Tab indents, so press Escape first to leave the box."
      </p>
      <TextBox field={edit @draft.field} is_invalid={@draft.outcome is :refused(_)}/>
      <div class="row">
        <button class="primary small">"Load"</button>
        if @draft.can_bring_back() {
          <button type="button" class="link" on.click={@draft.bring_back()}>
            "Bring back what I wrote"
          </button>
        }
        <span class="success" role="status">
          if @draft.outcome is :loaded { "Loaded." }
        </span>
      </div>
      if @draft.outcome is :refused(refusal) {
        <p class="danger" role="alert">"Line {refusal.line}: {refusal.reason}"</p>
      }
    </form>
  }
}

// A rewrite replaces the field, and the new one is scrolled as the old one was.
view TextBox(edit field: FieldText, is_invalid: Bool) {
  var scroll = (0.0, 0.0)

  fn keep_scroll(text_area: Element) {
    frame = text_area.closest(".code-field") else panic("a code field scrolls in its frame")
    frame.scroll_to(@scroll.0, @scroll.1)
    frame.on_scroll(_ => @scroll = (frame.scroll_left, frame.scroll_top))
  }

  <code_view.CodeField
    key={@field.rewrites}
    aria-label="The page as CSS"
    aria-invalid={is_invalid}
    language="css"
    value={edit @field.text}
    on.mount={keep_scroll(element)}
  />
}
