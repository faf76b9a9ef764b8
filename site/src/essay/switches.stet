// The switches that a chapter offers once its question is answered.
import ../model/document { Change, Document }
import ../model/part { Part }
import ../model/style { Effect, Position, ZIndex }
import ../ui/prose { Prose }

pub data Switch { key label: Text, on: Change, off: Change }

// A switch keeps no state. It's on if turning it on would change nothing.
fn Switch.is_on(self, document: Document) -> Bool { document.after(@on) == document }

pub fn effect_switch(part: Part, effect: Effect) -> Switch {
  Switch {
    label: "`{part.selector()}` `{effect.usual().declaration()}`",
    on: :set_effect(part, effect, true),
    off: :set_effect(part, effect, false),
  }
}

pub fn z_index_switch(part: Part, z_index: ZIndex) -> Switch {
  Switch {
    label: "`{part.selector()}` `z-index: {z_index}`",
    on: :set_z_index(part, z_index),
    off: :set_z_index(part, none),
  }
}

pub fn position_switch(part: Part, position: Position, otherwise: Position = :static) -> Switch {
  Switch {
    label: "`{part.selector()}` `position: {position.name}`",
    on: :set_position(part, position),
    off: :set_position(part, otherwise),
  }
}

pub view Switches(switches: [Switch], document: Document, on.change: Change) {
  <div class="switches" role="group" aria-label="Things to try">
    for switch in switches {
      <label>
        <input
          type="checkbox"
          role="switch"
          checked={switch.is_on(document)}
          on.change={on.change(if checked { switch.on } else { switch.off })}
        />
        <span><Prose text={switch.label}/></span>
      </label>
    }
  </div>
}
