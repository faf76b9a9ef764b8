// The styles of one element, to edit.
import ./state
import ./undo_key { FieldText }
import ../model/document { Change }
import ../model/part { Part }
import ../model/style { Effect, Position, Style }
import ../model/typed
import ../ui/prose { Name }

pub view Inspector(part: Part, style: Style) {
  <div class="inspector" role="group" aria-labelledby="inspector-title">
    <h3 id="inspector-title">"Styles of " <Name part={part}/></h3>
    if part == :body {
      <p class="muted">"This is the page itself. It’s always sealed, and always at the bottom."</p>
    } else {
      <div class="fields">
        <label>
          "position"
          <select value={style.position} on.change={state.make(:set_position(part, value))}>
            for position in Position.all { <option value={position.name}>{position.name}</option> }
          </select>
        </label>
        <ZIndexField key={part} part={part} style={style}/>
      </div>
      <div class="effects">
        for effect in Effect.all {
          applied = style.applied(effect)
          <label title={(applied else effect.usual()).declaration()}>
            <input
              type="checkbox"
              checked={applied is not none}
              on.change={state.make(:set_effect(part, effect, checked))}
            />
            {effect.property}
          </label>
          if applied is some(ticked) { <code>{ticked.value}</code> }
        }
      </div>
    }
  </div>
}

// The page follows each key. What isn't a z-index changes nothing. Once the field is left, it shows
// what the element really has.
view ZIndexField(part: Part, style: Style) {
  live entry = typed.read(state.typed_text else "")
  live is_invalid = @entry is none
  live shown = state.typed_text else (if style.z_index is some(z_index) { "{z_index}" } else { "" })
  var field = FieldText(@shown)

  // A rewrite replaces the field, and the new one takes the focus only if the old one had it. It
  // may have, since a finger's drag or a button can change the page and leave the focus here.
  var has_focus = false

  task follow {
    loop {
      await until @shown != @field.text
      @field.rewrite(@shown)
    }
  }

  fn enter(text: Str) {
    @field.text = text
    state.type(text, typed.read(text).map(valid => Change.set_z_index(part, valid.z_index())))
  }

  <label>
    "z-index"
    <input
      key={@field.rewrites}
      autofocus={@has_focus}
      placeholder="auto"
      autocomplete="off"
      aria-invalid={@is_invalid}
      value={@shown}
      on.input={enter(value)}
      on.focus={@has_focus = true}
      on.blur={
        @has_focus = false
        state.finish_typing()
      }
    />
  </label>
  if style.ignores_z_index() { <small>"It’s ignored while the position is static."</small> }
  <div class="typing-note">
    if @is_invalid {
      <small class="danger" role="alert">"Use auto, or a whole number."</small>
    }
    <div role="status">
      if @entry is some(:capped(limit)) { <small>"A browser caps it at {limit}."</small> }
    </div>
  </div>
}
