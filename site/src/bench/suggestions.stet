// The changes that would reverse a comparison. A click makes one.
import ./state
import ../model/document { Change, Document }
import ../model/fixes
import ../model/paint
import ../model/part { Part }
import ../ui/prose { Name, Prose }
import ../words/advice

const first_few = 4

// A longer list of side effects is folded.
const max_unfolded = 6

pub view Suggestions(document: Document, pair: (Part, Part)) {
  var shows_all = false
  live ranked = if paint.covers(document, pair.0, pair.1) { pair } else { (pair.1, pair.0) }
  live found = fixes.to_lift(document, @ranked.1, @ranked.0)
  live shown = if @shows_all { @found } else { @found[..min(@found.size, first_few)] }

  // The focus comes to rest here when the fix that had it is made.
  <div class="suggestions" tabindex="-1">
    <h3>"To put " <Name part={@ranked.1}/> " on top " <small>"Click any one of these"</small></h3>
    if @ranked.1 == :body {
      <p class="muted">"Nothing can go under the page itself."</p>
    } else if @found.is_empty() {
      <p class="muted">"No single change would do it."</p>
    }
    <ul>
      for fix in @shown key advice.instruction(fix.change) {
        is_folded = fix.side_effects.size > max_unfolded
        <li>
          <button class="plain" on.click={apply(fix.change)}>
            <span class="instruction">
              <Prose text={advice.instruction(fix.change)} parts={document.parts()}/>
            </span>
            if not is_folded {
              <small class.clean={fix.side_effects.is_empty() and fix.warned_of.is_empty()}>
                {advice.side_effects(fix.side_effects)}
              </small>
            }
            if advice.warning(fix.warned_of) is some(warning) {
              <small class="caution">{warning}</small>
            }
          </button>
          if is_folded {
            <details>
              <summary>"{fix.side_effects.size} side effects"</summary>
              {advice.side_effects(fix.side_effects)}
            </details>
          }
        </li>
      }
    </ul>
    if @found.size > first_few {
      <button class="link" on.click={@shows_all = not @shows_all}>
        if @shows_all { "Show fewer" } else { "Show {@found.size - first_few} more" }
      </button>
    }
  </div>
}

fn apply(change: Change) {
  state.make(change)
  state.select(change.part())
}
