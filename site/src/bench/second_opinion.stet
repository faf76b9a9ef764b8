// Checks the model against the reader's own browser, by building the page from real elements.
import browser
import ../model/document { Document }
import ../model/paint
import ../model/part { Part }
import ../model/style { Applied, Style }

// The caller starts this view over for each document, so an answer is never left from another.
pub view SecondOpinion(mock: Document) {
  var answer: List<Part>? = none

  <div class="second-opinion" role="status" tabindex="-1">
    if @answer is some(parts) {
      if agrees(mock, parts) {
        <p class="success" data-seen={parts.map(part => part.name()).join(" ")}>
          "Your browser stacked real elements in exactly this order."
        </p>
      } else {
        <p class="danger">
          "Your browser disagrees. It says: {parts.map(part => part.selector()).join(", ")}."
        </p>
      }
    } else {
      <button class="small" on.click={@answer = ask_browser(mock)}>"Check with my browser"</button>
    }
  </div>
}

fn agrees(mock: Document, seen: [Part]) -> Bool {
  seen == paint.order(mock).map(at => mock.nodes[at].part)
}

// The elements are piled up unseen in a corner of the window. The browser lists what's under a
// point from the top down, which is the paint order backward.
fn ask_browser(mock: Document) -> List<Part> {
  boxes = build(mock)
  declare(boxes[0], ["position: fixed", "top: 0", "left: 0", "opacity: 0"])
  _ = window.document.document_element.append_child(boxes[0])
  hits = window.document.elements_from_point(4, 4)
  boxes[0].remove()
  hits.filter_map(hit => Part.from_name(hit.get_attribute("data-probe") else "")).reversed()
}

fn build(mock: Document) -> List<HTMLDivElement> {
  var boxes = List<HTMLDivElement>()
  for at, node in mock.nodes {
    box = window.document.create_element("div")
    box.set_attribute("data-probe", node.part.name())

    // The margin gives back the room that the box takes, so that the next one lands on it.
    declare(box, ["width: 8px", "height: 8px", "margin: 0 0 -8px"])
    declare(box, for_probe(node.style).declarations())
    if at > 0 { _ = boxes[mock.parent(at)].append_child(box) }
    boxes.push(box)
  }

  boxes
}

// A reader's value could fetch a file, or shift or clip its box away from the point that's tried.
// So the browser is only asked whether it would take that value, and the usual one stands in.
fn for_probe(wanted: Style) -> Style {
  accepted = wanted.effects.filter(applied => CSS.supports(applied.effect.property, applied.value))
  Style { ..wanted, effects: accepted.map(made_harmless) }
}

fn made_harmless(applied: Applied) -> Applied {
  // These two hold only a number, or the names of effects.
  if applied.effect is :opacity | :will_change { applied } else { applied.effect.usual() }
}

fn declare(box: HTMLDivElement, declarations: [Text]) {
  for declaration in declarations {
    (property, value) = declaration.cut(':')
    box.style.set_property(property, value)
  }
}
