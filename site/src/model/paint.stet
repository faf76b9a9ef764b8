// The order in which a browser paints a document (CSS 2, appendix E), for block elements.
//
// Every element but the body has a host, which is the ancestor that it's painted with. A host is
// painted first, and then its guests by level and document order, each followed by its own guests.
import ./document { Document }
import ./paint_proofs
import ./part { Part }
import ./style { Level }

// The elements' indexes, from the bottom of the stack to the top.
pub fn order(document: Document) -> List<Size> {
  // Every element is listed exactly once.
  claim result.size == document.nodes.size
  claim every at in 0..document.nodes.size { result.count_of(at) == 1 }
  claim every place in 0..result.size { result[place] < document.nodes.size }

  claim every high in 0..result.size {
    every low in 0..high { is_under(document, result[low], result[high]) }
  }

  claim never panics except ["deep recursion"]
  claim terminates

  var stack = List<Size>()
  for at in 0..document.nodes.size {
    invariant stack.size == at and every other in 0..at { stack[other] < at }
    invariant every high in 0..at {
      every low in 0..high { is_under(document, stack[low], stack[high]) }
    }

    place = stack.find_where(other => is_under(document, at, other)) else stack.size
    prove every low in 0..place { is_under(document, stack[low], at) } by {
      paint_proofs.one_is_under(document, stack[low], at)
    }

    prove every high in place..at { is_under(document, at, stack[high]) } by {
      paint_proofs.under_is_transitive(document, at, stack[place], stack[high])
    }

    stack.insert(place, at)
  }

  stack
}

pub fn is_sealed(document: Document, at: Size) -> Bool {
  require at < document.nodes.size

  at == 0 or document.nodes[at].style.is_sealed()
}

pub fn level(document: Document, at: Size) -> Level {
  require at < document.nodes.size

  document.nodes[at].style.level()
}

// An element's host is the nearest sealed ancestor. But an element in the flow also travels with
// one that's only positioned.
pub fn host(document: Document, at: Size) -> Size {
  require 0 < at < document.nodes.size
  claim result < at
    and document.is_within(at, result)
    and can_host(document, result, level(document, at) is :in_flow)
  claim every nearer in result + 1..at {
    if document.is_within(at, nearer) {
      not can_host(document, nearer, level(document, at) is :in_flow)
    }
  }

  nearest_host(document, document.parent(at), level(document, at) is :in_flow)
}

spec fn can_host(document: Document, at: Size, is_guest_in_flow: Bool) -> Bool {
  require at < document.nodes.size

  is_sealed(document, at) or (is_guest_in_flow and document.nodes[at].style.position != :static)
}

pub fn nearest_host(document: Document, at: Size, is_in_flow: Bool) -> Size {
  require at < document.nodes.size
  decreases at
  claim result <= at and document.is_within(at, result) and can_host(document, result, is_in_flow)
  claim every nearer in result + 1..=at {
    if document.is_within(at, nearer) { not can_host(document, nearer, is_in_flow) }
  }

  claim never panics except ["deep recursion"]

  if is_sealed(document, at) or (is_in_flow and level(document, at) is not :in_flow) { return at }
  nearest_host(document, document.parent(at), is_in_flow)
}

// Which of two guests of one host is painted first. A tie follows document order.
pub fn goes_first(document: Document, a: Size, b: Size) -> Bool {
  require a < document.nodes.size, b < document.nodes.size

  (rank_a, rank_b) = (level(document, a).rank(), level(document, b).rank())
  if rank_a == rank_b { a < b } else { rank_a < rank_b }
}

// Whether `a` is painted before `b`. Each hands the question up to its host, until they meet.
pub fn is_under(document: Document, a: Size, b: Size) -> Bool {
  require a < document.nodes.size, b < document.nodes.size
  decreases a + b
  claim never panics except ["deep recursion"]

  if a == 0 or b == 0 { return a < b }
  (host_a, host_b) = (host(document, a), host(document, b))
  if host_a == host_b { return goes_first(document, a, b) }
  if host_a < host_b {
    host_b == a or is_under(document, a, host_b)
  } else {
    is_under(document, host_a, b)
  }
}

// Whether `upper` comes after `lower` in the paint order. It's false if either isn't there.
pub fn covers(document: Document, upper: Part, lower: Part) -> Bool {
  high = document.find(upper) else return false
  low = document.find(lower) else return false
  is_under(document, low, high)
}

// Where each of some elements comes in the paint order, for comparing many pairs at once.
pub fn places(document: Document, parts: [Part]) -> List<Size> {
  proved require every part in parts { document.find(part) is not none }
  claim result.size == parts.size
  claim every a in 0..parts.size {
    every b in 0..parts.size {
      (result[a] > result[b]) == covers(document, parts[a], parts[b])
    }
  }

  stack = order(document)
  found = parts.map(part => place_in(stack, document, part))
  prove every a in 0..parts.size {
    every b in 0..parts.size {
      (found[a] > found[b]) == covers(document, parts[a], parts[b])
    }
  } by {
    paint_proofs.covering_is_coming_later(document, found[a], found[b])
  }

  found
}

fn place_in(stack: [Size], document: Document, part: Part) -> Size {
  claim result < stack.size and document.find(part) == stack[result]

  at = document.find(part) else panic("it's on the page")
  stack.find(at) else panic("every element is painted")
}
