// The two ways to choose elements besides the picture: by name, and from the paint order.
import ./state
import ../model/part { Part }
import ../stage/stack
import ../ui/prose { Name }

pub view PairFields() {
  (first, second) = state.pair

  <div class="pair">
    <PartField
      label="First element"
      part={first}
      on.choose={state.compare(value, if value == second { first } else { second })}
    />
    "and"
    <PartField
      label="Second element"
      part={second}
      on.choose={state.compare(if value == first { second } else { first }, value)}
    />
  </div>
}

view PartField(label: Str, part: Part, on.choose: Part) {
  <select
    aria-label={label}
    value={part.name()}
    on.change={on.choose(Part.from_name(value) else panic("an option is an element"))}
  >
    for choice in state.document.parts() key choice.name() {
      <option value={choice.name()}>{choice.selector()}</option>
    }
  </select>
}

// Brackets stand round each sealed group.
pub view PaintOrder() {
  live layout = stack.of(state.document)

  <ol class="paint-order" aria-label="Paint order">
    for layer in @layout.layers {
      <li>
        <b>{"[".repeat(@layout.groups.count(group => group.root == layer.part))}</b>
        <button
          class="plain"
          aria-pressed={layer.part == state.pair.0 or layer.part == state.pair.1}
          on.click={state.pick(layer.part)}
        >
          <Name part={layer.part}/>
        </button>
        <b>{"]".repeat(@layout.groups.count(group => group.top == layer.part))}</b>
      </li>
    }
  </ol>
}
