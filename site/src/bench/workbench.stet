// The whole mock page, with everything open to change.
import icons { Icon }
import ./boxes_notice { BoxesNotice }
import ./choosing { PaintOrder, PairFields }
import ./inspector { Inspector }
import ./keeping  // Its tasks restore and save the workbench.
import ./load_note { LoadNote }
import ./own_page { OwnPage }
import ./second_opinion { SecondOpinion }
import ./sharing { CopyLink }
import ./state
import ./suggestions { Suggestions }
import ../model/boxes
import ../model/notation
import ../stage/stage { Stage }
import ../ui/elements { Elements }
import ../ui/explanation { Explanation }

pub view Workbench() {
  var tilt = 100
  var is_box_open = false

  // A phone keeps the picture in sight over the controls, which leaves them room only while it's
  // the size of the shop's. More layers may make it taller.
  live is_tall = boxes.has_more_than_the_shop(state.document)

  <section id="workbench" class="chapter">
    <div class="column">
      <h2>"The workbench"</h2>
      <p>
        "Here’s the whole shop. Restyle anything, or drag it to another parent. A padlock, or a gold number, marks an element that’s sealed. Choose any two elements to see which of their ancestors settled it, and what would reverse the result. Or load your own CSS, and ask the same of that."
      </p>
    </div>
    <div id="bench" class="bench" role="group" aria-label="Workbench" tabindex="-1">
      <div class="top">
        <Toolbar is_box_open={edit @is_box_open}/>
        <OwnPage is_open={@is_box_open}/>
        <LoadNote note={state.note}/>
      </div>
      <div class="panel editing">
        <h3>"Elements " <small>"Drag one to move it"</small></h3>
        <p class="keys muted">"Or select one, and press Alt, Shift and an arrow key."</p>
        <Elements
          document={state.document}
          selected={state.selected}
          on.select={state.select(value)}
          on.change={state.make(value)}
        />
        if state.document.style_of(state.selected) is some(style) {
          <Inspector part={state.selected} style={style}/>
        }
      </div>
      <div class="panel viewing" class.tall={@is_tall}>
        <Stage
          document={state.document}
          pair={state.pair}
          tilt={edit @tilt}
          on.pick={state.pick(value)}
        />
        <BoxesNotice scene={boxes.scene(state.document)}/>
      </div>
      <div class="panel comparing">
        <h3>"Compare " <small>"Or click any two layers"</small></h3>
        <PairFields/>
        <Explanation document={state.document} pair={state.pair}/>
      </div>
      <div class="panel fixing"><Suggestions document={state.document} pair={state.pair}/></div>
      <div class="panel ordering">
        <h3>"Paint order " <small>"Groups are in brackets"</small></h3>
        <PaintOrder/>
        <SecondOpinion key={notation.write(state.document)} mock={state.document}/>
      </div>
    </div>
  </section>
}

view Toolbar(edit is_box_open: Bool) {
  <div class="tools">
    <button class="ghost small" disabled={not state.can_undo} on.click={state.step_back()}>
      <Icon name={icons.undo_2}/>"Undo"
    </button>
    <button class="ghost small" disabled={not state.can_redo} on.click={state.step_forward()}>
      <Icon name={icons.redo_2}/>"Redo"
    </button>
    <button class="ghost small" disabled={state.is_untouched} on.click={state.start_over()}>
      <Icon name={icons.rotate_ccw}/>"Start over"
    </button>
    <button
      class="ghost small"
      aria-expanded={@is_box_open}
      on.click={@is_box_open = not @is_box_open}
    >
      <Icon name={icons.braces}/>"Use my own page"
    </button>
    <CopyLink/>
  </div>
}
