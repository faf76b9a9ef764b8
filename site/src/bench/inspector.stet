// The styles of one element, to edit.
import ./state
import ../model/part { Part }
import ../model/style { Effect, Position, Style, ZIndex }
import ../ui/prose { Name }

pub view Inspector(part: Part, style: Style) {
  <div class="inspector" role="group" aria-labelledby="inspector-title">
    <h3 id="inspector-title">"Styles of " <Name part={part}/></h3>
    if part == :body {
      <p class="muted">"This is the page itself. It’s always sealed, and always at the bottom."</p>
    } else {
      <div class="fields">
        <label>
          "position"
          <select value={style.position} on.change={state.make(:set_position(part, value))}>
            for position in Position.all { <option value={position.name}>{position.name}</option> }
          </select>
        </label>
        <ZIndexField key={part} part={part} style={style}/>
      </div>
      <div class="effects">
        for effect in Effect.all {
          <label title={effect.declaration()}>
            <input
              type="checkbox"
              checked={style.effects.has(effect)}
              on.change={state.make(:set_effect(part, effect, checked))}
            />
            {effect.property}
          </label>
        }
      </div>
    }
  </div>
}

// The page follows each key. What isn't a z-index stays in the field only until it's left.
view ZIndexField(part: Part, style: Style) {
  var draft: Text? = none
  var has_changed = false
  live is_invalid = @draft is some(draft) and parse(draft) is none

  fn type(text: Str) {
    @draft = text
    z_index = parse(text) else return
    if state.make(:set_z_index(part, z_index), amends: @has_changed) { @has_changed = true }
  }

  fn finish() {
    @draft = none
    @has_changed = false
  }

  <label>
    "z-index"
    <input
      placeholder="auto"
      autocomplete="off"
      aria-invalid={@is_invalid}
      value={@draft else (if style.z_index is some(z_index) { "{z_index}" } else { "" })}
      on.input={type(value)}
      on.blur={finish()}
    />
  </label>
  if @is_invalid {
    <small class="danger" role="alert">
      "Use auto, or a whole number within about ±2.1 billion."
    </small>
  } else if style.ignores_z_index() {
    <small>"It’s ignored while the position is static."</small>
  }
}

// The inner none is `auto`.
fn parse(text: Str) -> ZIndex?? {
  word = text.trim().lower_ascii()
  if word == "" or word == "auto" { return some(none) }
  some(some(try ZIndex.of(try word.to_int())))
}
