// One chapter: some words, a prediction, and what to make of the answer.
import ./figure { Figure }
import ./lessons { Lesson }
import ../model/part { Part }
import ../ui/prose { Prose }

pub view Chapter(number: Int, lesson: Lesson) {
  var guess: Part? = none

  <section id={lesson.id} class="chapter">
    <div class="column">
      <h2><span class="numeral">"{number} "</span> {lesson.title}</h2>
      <p><Prose text={lesson.setup}/></p>
    </div>
    <Figure
      question={lesson.question}
      document={lesson.question.document}
      guess={@guess}
      on.guess={@guess = value}
    />
    if @guess is not none {
      <div class="column moral"><p><Prose text={lesson.moral}/></p></div>
    }
  </section>
}
