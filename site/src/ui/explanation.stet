// Why one element is over another: the two lines of ancestors, and the story in words.
import ./prose { Name, Prose }
import ../model/document { Document }
import ../model/part { Part }
import ../model/verdict
import ../words/explain

pub view Explanation(document: Document, pair: (Part, Part)) {
  found =
    verdict.between(document, pair.0, pair.1) else panic("a pair is two of its page's elements")

  <div class="explanation">
    <div class="summary">
      <p class="headline" role="status">
        <Prose text={explain.headline(document, found)} parts={document.parts()}/>
      </p>
      <Trail document={document} end={found.upper} rival={found.upper_rival} has_won={true}/>
      <Trail document={document} end={found.lower} rival={found.lower_rival} has_won={false}/>
    </div>
    <div class="reasons">
      for at, reason in explain.reasons(document, found) key at {
        <p><Prose text={reason} parts={document.parts()}/></p>
      }
    </div>
  </div>
}

view Trail(document: Document, end: Size, rival: Size, has_won: Bool) {
  <ol class="trail" class.won={has_won} aria-label={if has_won { "On top" } else { "Underneath" }}>
    for at in verdict.trail(document, end) {
      node = document.nodes[at]
      <li class.rival={at == rival} class.unheard={at > rival}>
        <span><Name part={node.part}/> " " <b>{explain.level(node)}</b></span>
      </li>
    }
  </ol>
}
