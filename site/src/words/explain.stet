// Verdicts in English. Code is marked with backticks, which `Prose` draws.
import ../model/boxes
import ../model/document { Document, Node }
import ../model/part { Part }
import ../model/verdict { Verdict }

pub fn name(part: Part) -> Text { "`{part.selector()}`" }

// A reader's value may have backticks of its own. This stands for one, since no CSS can hold it.
pub const quoted_backtick = "\u{0}"

pub fn code(text: Str) -> Text { "`{text.replace("`", quoted_backtick)}`" }

// One or more words, as in "a, b and c".
pub fn series(words: [Text]) -> Text {
  last = words.size - 1
  if last == 0 { words[0] } else { "{words[..last].join(", ")} and {words[last]}" }
}

// What an element competes with, in a word. The body competes with nothing.
pub fn level(node: Node) -> Text {
  if node.part == :body { return "" }
  :numbered(z_index) = node.style.level() else return "flow"
  if node.style.z_index is none or node.style.ignores_z_index() { "auto" } else { "{z_index}" }
}

pub fn headline(document: Document, verdict: Verdict) -> Text {
  (upper, lower) = (document.nodes[verdict.upper].part, document.nodes[verdict.lower].part)
  if boxes.overlap(document, upper, lower) is none {
    "{name(upper)} is above {name(lower)}, though they don’t overlap."
  } else {
    "{name(upper)} covers {name(lower)}."
  }
}

// First who stands for each element, and then how that contest went.
pub fn reasons(document: Document, verdict: Verdict) -> List<Text> {
  (upper, lower) = (document.nodes[verdict.upper], document.nodes[verdict.lower])
  if verdict.reason == :hosted { return [hosting(upper, lower)] }

  (winner, loser) = (document.nodes[verdict.upper_rival], document.nodes[verdict.lower_rival])
  place = if verdict.arena == 0 {
    "On the page"
  } else {
    "Inside {name(document.nodes[verdict.arena].part)}"
  }

  contest = if verdict.reason == :higher_level {
    outranking(winner, loser)
  } else {
    tie(winner, loser)
  }

  standing_in(lower, loser) + standing_in(upper, winner) + ["{place}, {contest}"]
}

fn hosting(guest: Node, host: Node) -> Text {
  if host.part == :body {
    "Everything is painted over `body`, which is the page itself."
  } else if host.style.is_sealed() {
    "{sealing(guest, host)}. A group’s own box is painted before all of its members, whatever their numbers."
  } else {
    "{name(guest.part)} isn’t positioned, so it’s painted along with {name(host.part)}, and over it."
  }
}

fn sealing(member: Node, group: Node) -> Text {
  seals = series(group.style.seals().map(seal => code(seal)))
  "{name(member.part)} is sealed inside {name(group.part)} by {seals}"
}

fn standing_in(element: Node, rival: Node) -> List<Text> {
  if element.part == rival.part { return ignoring(element) }

  sentence = if not rival.style.is_sealed() {
    "{name(element.part)} isn’t positioned, so it’s painted along with {name(rival.part)}."
  } else if element.style.z_index is some(z_index) and not element.style.ignores_z_index() {
    "{sealing(element, rival)}, so its {z_index} counts for nothing out here."
  } else {
    "{sealing(element, rival)}, so it goes wherever that goes."
  }

  ignoring(element) + [sentence] + ignoring(rival)
}

fn ignoring(node: Node) -> List<Text> {
  if not node.style.ignores_z_index() { return [] }
  ["{name(node.part)} isn’t positioned, so its `z-index` is ignored."]
}

fn outranking(winner: Node, loser: Node) -> Text { "{standing(winner)} beats {standing(loser)}." }

fn standing(node: Node) -> Text {
  if node.style.level() is :in_flow { return "{name(node.part)} in the flow" }
  "{name(node.part)} at {level(node).replace("auto", "auto (0)")}"
}

fn tie(winner: Node, loser: Node) -> Text {
  shared = if winner.style.level() is :numbered(z_index) {
    "both count as {z_index}"
  } else {
    "are both in the flow"
  }

  "{name(loser.part)} and {name(winner.part)} {shared}. The tie goes to {name(winner.part)}, which comes later in the HTML."
}
