// Which of two elements is on top, and which of their ancestors settled it.
import ./document { Document }
import ./paint { goes_first, host, is_under, level }
import ./paint_proofs
import ./part { Part }

// `hosted` means that the upper element is painted with the lower one, and so after it.
pub type Reason = higher_level | later_in_document | hosted

// These are indexes in the document. Each rival is its element, or the ancestor that stood for it,
// and the two rivals met in `arena`.
pub data Verdict {
  upper: Size,
  lower: Size,
  upper_rival: Size,
  lower_rival: Size,
  arena: Size,
  reason: Reason,
}

// It's none unless they're two different elements of the document.
pub fn between(document: Document, a: Part, b: Part) -> Verdict? {
  claim (result is none) == (a == b or document.find(a) is none or document.find(b) is none)
  claim if result is some(verdict) {
    pair = (document.nodes[verdict.upper].part, document.nodes[verdict.lower].part)
    (pair == (a, b) or pair == (b, a)) and is_sound(document, verdict)
  }

  claim if result is some(verdict) { trails_part_at_the_rivals(document, verdict) }
  claim never panics except ["deep recursion"]
  claim terminates

  (first, second) = (try document.find(a), try document.find(b))
  if first == second { return none }

  proof paint_proofs.one_is_under(document, first, second)
  (lower, upper) = if is_under(document, first, second) { (first, second) } else { (second, first) }
  (lower_rival, upper_rival) = rivals(document, lower, upper)
  arena = host(document, upper_rival)
  reason: Reason = if arena == lower {
    :hosted
  } else if level(document, lower_rival) == level(document, upper_rival) {
    :later_in_document
  } else {
    :higher_level
  }

  Verdict { upper, lower, upper_rival, lower_rival, arena, reason }
}

// What to compare on a page that's just been loaded, where `pair` was being compared before.
pub fn pair_for(document: Document, pair: (Part, Part)) -> (Part, Part) {
  require document.nodes.size >= 2
  claim if document.parts().has(pair.0) and document.parts().has(pair.1) {
    result == pair
  } else {
    document.find(result.0) is some(first)
      and first == document.nodes.size - 2
      and document.find(result.1) is some(second)
      and second == first + 1
  }

  // The reader is never left without a verdict.
  claim if pair.0 != pair.1 { between(document, result.0, result.1) is not none }

  if document.find(pair.0) is not none and document.find(pair.1) is not none { return pair }
  last = document.nodes.size - 1
  (document.nodes[last - 1].part, document.nodes[last].part)
}

// The verdict agrees with the paint order, it names real ancestors, and its reason is true of them.
spec fn is_sound(document: Document, verdict: Verdict) -> Bool {
  Verdict { upper, lower, upper_rival, lower_rival, arena, reason } = verdict
  upper < document.nodes.size
    and lower < document.nodes.size
    and is_under(document, lower, upper)
    and document.is_within(upper, upper_rival)
    and document.is_within(lower, lower_rival)
    and upper_rival > 0
    and host(document, upper_rival) == arena
    and (reason == :hosted or (lower_rival > 0 and host(document, lower_rival) == arena))
    and match reason {
      :higher_level => level(document, lower_rival).rank() < level(document, upper_rival).rank()
      :later_in_document =>
        level(document, lower_rival) == level(document, upper_rival) and lower_rival < upper_rival
      :hosted => arena == lower
    }
}

// The two trails run together as far as the arena, and the next step on each is its rival. If the
// lower element is the arena, its trail ends there.
spec fn trails_part_at_the_rivals(document: Document, verdict: Verdict) -> Bool {
  Verdict { upper, lower, upper_rival, lower_rival, arena, reason } = verdict
  if max(upper, max(lower, arena)) >= document.nodes.size { return false }
  shared = trail(document, arena)
  upper_rival != lower_rival
    and (shared + [upper_rival]).is_prefix_of(trail(document, upper))
    and if reason == :hosted {
      lower_rival == lower and trail(document, lower) == shared
    } else {
      (shared + [lower_rival]).is_prefix_of(trail(document, lower))
    }
}

// Climbs from both elements until they share a host, or the lower one is the other's host.
fn rivals(document: Document, lower: Size, upper: Size) -> (Size, Size) {
  proved require lower < document.nodes.size
    and upper < document.nodes.size
    and is_under(document, lower, upper)
  decreases lower + upper
  claim document.is_within(lower, result.0) and document.is_within(upper, result.1)
  claim trail(document, result.0).is_prefix_of(trail(document, lower))
  claim trail(document, result.1).is_prefix_of(trail(document, upper))
  claim result.1 > 0 and host(document, result.1) <= host(document, upper)
  claim (result.0 == lower and host(document, result.1) == lower)
    or (result.0 > 0
      and host(document, result.0) == host(document, result.1)
      and goes_first(document, result.0, result.1))

  upper_host = host(document, upper)
  if upper_host == lower { return (lower, upper) }
  if lower == 0 or host(document, lower) < upper_host { return rivals(document, lower, upper_host) }

  if host(document, lower) == upper_host { return (lower, upper) }
  rivals(document, host(document, lower), upper)
}

// The hosts that an element is painted with, from the body down to the element itself.
pub fn trail(document: Document, at: Size) -> List<Size> {
  require at < document.nodes.size
  decreases at
  claim 0 < result.size <= at + 1 and result[0] == 0 and result.last() == at
  claim every step in result { step <= at and document.is_within(at, step) }
  claim every step in 1..result.size {
    result[step] > 0 and host(document, result[step]) == result[step - 1]
  }

  claim never panics except ["deep recursion"]

  proof {
    if at > 0 { paint_proofs.hosts_are_ancestors(document, at) }
  }

  if at == 0 { [0] } else { trail(document, host(document, at)) + [at] }
}
