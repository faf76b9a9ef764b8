// What to take back to work, and what the model leaves out.
import ../ui/prose { Prose }

const steps: List<Text> = [
  "Leave the number alone. Go up from the hidden element, and note each ancestor that’s sealed. If it’s a box in the flow, start from its nearest ancestor that’s positioned or sealed, and note that too. Do the same for whatever covers it.",
  "Find where the two paths part. Those two elements are the only ones being compared. If one path just ends, the longer one is on top.",
  "Remove the seal if it’s an accident, raise that ancestor if it isn’t, or move your element out of it.",
]

pub view Closing() {
  <footer class="chapter">
    <div class="column">
      <h2>"The next time it hides"</h2>
      <ol>
        for step in steps { <li><Prose text={step}/></li> }
      </ol>
      <h3>"What this model leaves out"</h3>
      <p class="small-print">
        <Prose text="Every element here is a plain block, and keeps its spot however it’s styled or moved. `body` stands for the whole page, but the real root is `html`, so a negative number can sink under a real `body`’s background if `html` has one too. Real pages have more seals, such as `contain: paint`, the `mask` shorthand, `transform-style: preserve-3d`, `will-change: position` and a running animation of an effect. A flex or grid item obeys `z-index` with no `position`. Floats and text have steps of their own in the paint order, and `overflow`, a `clip-path` or a mask can cut a menu off without covering it. An open popover or modal dialog goes in the top layer, over every group, which is often the best fix of all. When you load your own CSS, its layout is skipped, and most of its effects’ values are taken on trust."/>
      </p>
    </div>
  </footer>
}
