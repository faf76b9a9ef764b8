// One chapter: some words, a prediction, and what to make of the answer.
import ./figure { Figure }
import ./lessons { Lesson }
import ./switches { Switches }
import ../model/document { Change, Document }
import ../model/part { Part }
import ../ui/elements { Elements }
import ../ui/prose { Prose }

pub view Chapter(number: Int, lesson: Lesson) {
  var guess: Part? = none
  var document = lesson.question.document

  fn make(change: Change) { @document = @document.after(change) else return }

  <section id={lesson.id} class="chapter">
    <div class="column">
      <h2><span class="numeral">"{number} "</span> {lesson.title}</h2>
      <p><Prose text={lesson.setup}/></p>
    </div>
    <Figure
      question={lesson.question}
      document={@document}
      guess={@guess}
      on.guess={@guess = value}
    >
      match lesson.controls {
        :switches(switches) => <Switches
          switches={switches}
          document={@document}
          on.change={make(value)}
        />
        :tree => <Mover document={@document} on.change={make(value)}/>
      }
    </Figure>
    if @guess is not none {
      <div class="column moral"><p><Prose text={lesson.moral}/></p></div>
    }
  </section>
}

view Mover(document: Document, on.change: Change) {
  var selected = Part.tooltip

  <p><Prose text="Now drag `.tooltip` onto `body`, or press Alt, Shift and ← on it."/></p>
  <Elements
    document={document}
    selected={@selected}
    on.select={@selected = value}
    on.change={on.change(value)}
  />
}
