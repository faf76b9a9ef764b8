// One chapter: some words, a prediction, and what to make of the answer.
import ./figure { Figure }
import ./lessons { Lesson }
import ./switches { Switches }
import ../model/document { Change }
import ../model/part { Part }
import ../ui/prose { Prose }

pub view Chapter(number: Int, lesson: Lesson) {
  var guess: Part? = none
  var document = lesson.question.document

  fn make(change: Change) { @document = @document.after(change) else return }

  <section id={lesson.id} class="chapter">
    <div class="column">
      <h2><span class="numeral">"{number} "</span> {lesson.title}</h2>
      <p><Prose text={lesson.setup}/></p>
    </div>
    <Figure
      question={lesson.question}
      document={@document}
      guess={@guess}
      on.guess={@guess = value}
    >
      <Switches switches={lesson.switches} document={@document} on.change={make(value)}/>
    </Figure>
    if @guess is not none {
      <div class="column moral"><p><Prose text={lesson.moral}/></p></div>
    }
  </section>
}
