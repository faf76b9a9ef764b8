// The picture of a mock page, drawn in paint order.
import ./art { Art }
import ../model/document { Document }
import ../model/paint

pub view Stage(document: Document) {
  <div class="stage">
    <svg viewBox="0 0 480 340" role="img" aria-label="A mock page">
      for at in paint.order(document) {
        part = document.nodes[at].part
        <g class="layer" data-part={part.name}><Art part={part}/></g>
      }
    </svg>
  </div>
}
