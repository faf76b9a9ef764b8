// As many puzzles as the reader likes, with a score.
import ./figure { Figure }
import ./puzzles
import ../model/part { Part }

var seed = new_seed()
var guess: Part? = none
var answered = 0
var right = 0

live question = puzzles.deal(@seed)

fn new_seed() -> u32 { u32(Random.below(1_000_000_000)) }

fn answer(part: Part) {
  @guess = part
  @answered += 1
  if part == @question.answer() { @right += 1 }
}

fn next_puzzle() {
  @seed = new_seed()
  @guess = none
}

pub view Practice() {
  <section id="practice" class="chapter">
    <div class="column">
      <h2>"Try a stranger’s stylesheet"</h2>
      <p>
        "These are made up as you go, by someone with no taste. Find where the two paths part, mind what’s sealed, and call it."
      </p>
    </div>
    <Figure
      question={@question}
      document={@question.document}
      guess={@guess}
      on.guess={answer(value)}
    >
      <div class="row">
        <button class="primary" on.click={next_puzzle()}>"Next puzzle"</button>
        <span class="score">"{@right} of {@answered} right"</span>
      </div>
    </Figure>
  </section>
}
