// The bug itself: a menu whose z-index the reader can raise, to no effect.
import ../model/notation
import ../model/style { ZIndex, max_z_index }
import ../stage/stage { Stage }

data Attempt { z_index: ZIndex, message: Text }

const attempts: List<Attempt> = [
  Attempt { z_index: 9, message: "Add the flavors menu" },
  Attempt { z_index: 99, message: "Fix hidden menu" },
  Attempt { z_index: 999, message: "Really fix menu" },
  Attempt { z_index: 99_999, message: "menu!!" },
  Attempt { z_index: 9_999_999, message: "please" },
  Attempt { z_index: max_z_index, message: "Out of numbers" },
]

var attempt = 0
var tilt = 0

live z_index = attempts[@attempt].z_index
live is_at_limit = @attempt == attempts.size - 1

live document = notation.literal(
  "0.body 1.header.relative.opacity 2.nav 3.menu.absolute.z{@z_index} 1.main 2.banner.relative.z1 2.card"
)

live is_tilted = @tilt >= 50

live hint = if @is_tilted {
  "The menu is sealed in a case with its header. Its number only ranks it inside that case, and the banner lies on the lid."
} else if @is_at_limit {
  "That’s the largest number that a browser can hold. Try looking from the side."
} else if @attempt > 0 {
  "Nothing moved. Bigger, perhaps?"
} else {
  "The green menu should be in front."
}

pub view Opening() {
  <header class="opening">
    <div class="words">
      <h1>"Why the Menu Hides"</h1>
      <p class="lede">
        "The client says that the menu opens behind the banner. The banner’s "
        <code>"z-index"</code>
        " is 1. This should take a minute."
      </p>
      <div class="attempt">
        <p class="rule">
          ".menu \{ z-index: " <output aria-label="The menu’s z-index">"{@z_index}"</output> " }"
        </p>
        <p class="commit">"git commit -m \"{attempts[@attempt].message}\""</p>
      </div>
      <div class="row">
        <button class="primary" disabled={@is_at_limit} on.click={@attempt += 1}>
          "Raise the number"
        </button>
        <button on.click={@tilt = if @is_tilted { 0 } else { 100 }}>
          if @is_tilted { "Lay it flat" } else { "Tilt the page" }
        </button>
      </div>
      <p class="hint" role="status">{@hint}</p>
      <nav class="row">
        <a href="#ties">"Find out why"</a>
        <a href="#workbench">"Skip to the workbench"</a>
      </nav>
    </div>
    <Stage document={@document} pair={(:menu, :banner)} tilt={edit @tilt}/>
  </header>
}
