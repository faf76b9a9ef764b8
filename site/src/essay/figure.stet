// A figure that asks what covers what, and then shows the answer.
import extra/code_view
import ../bench/state { Setup }
import ../model/document { Document }
import ../model/part { Part }
import ../stage/blueprint { Blueprint }
import ../stage/stage { Stage }
import ../ui/explanation { Explanation }
import ../ui/prose { Name }
import ../words/listing
import ./question { Question }

// `document` is the question's, with whatever the reader has changed since. The children are the
// controls for that, and appear with the answer.
pub view Figure(
  question: Question,
  document: Document,
  guess: Part?,
  on.guess: Part,
  children: view(),
) {
  <figure>
    <div class="picture">
      if guess is none {
        <Blueprint document={document} pair={question.pair}/>
      } else {
        <Answer document={document} pair={question.pair}/>
      }
    </div>
    // The focus comes to rest here when the button that had it goes.
    <div class="controls" tabindex="-1">
      if guess is some(part) {
        <Mark guess={part} answer={question.answer()}/>
        children()
      } else {
        <Ask pair={question.pair} on.guess={on.guess(value)}/>
      }
    </div>
    <div class="source">
      <code_view.Lines
        text={listing.of(document, [question.pair.0, question.pair.1])}
        language="css"
        line_numbers={false}
      />
    </div>
    if guess is not none {
      <figcaption>
        <Explanation document={document} pair={question.pair}/>
        <button class="link" on.click={state.show(Setup { document, pair: question.pair })}>
          "Open in the workbench"
        </button>
      </figcaption>
    }
  </figure>
}

view Ask(pair: (Part, Part), on.guess: Part) {
  <p class="ask">"Which one ends up on top?"</p>
  <div class="choices">
    for part in [pair.0, pair.1] key part.name() {
      <button on.click={on.guess(part)}>
        <Name part={part}/>
      </button>
    }
  </div>
}

view Mark(guess: Part, answer: Part) {
  <p class="mark" class.right={guess == answer} role="status">
    if guess == answer {
      <strong>"Right. "</strong> "You predicted " <Name part={guess}/> "."
    } else {
      <strong>"Not quite. "</strong>
      "You predicted "
      <Name part={guess}/>
      ", and it was "
      <Name part={answer}/> "."
    }
  </p>
}

// The painted page gets a moment face on, and then tilts.
view Answer(document: Document, pair: (Part, Part)) {
  var tilt = 0

  task lean_back {
    await sleep(900ms)
    if @tilt == 0 { @tilt = 100 }
  }

  <Stage document={document} pair={pair} tilt={edit @tilt}/>
}
