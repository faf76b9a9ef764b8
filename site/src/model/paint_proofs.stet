// What's always true of the paint order. None of this runs.
import ./document { Document }
import ./paint { covers, host, is_sealed, is_under, level, nearest_host, order }
import ./part { Part }

// Nothing from outside a sealed group lands between two of its members.
pub proof fn groups_stay_together(
  document: Document,
  group: Size,
  low: Size,
  middle: Size,
  high: Size,
) {
  require group < document.nodes.size, is_sealed(document, group)
  require low < middle < high < document.nodes.size

  spec stack = order(document)
  claim if document.is_within(stack[low], group) and document.is_within(stack[high], group) {
    document.is_within(stack[middle], group)
  }

  if not document.is_within(stack[middle], group)
      and document.is_within(stack[low], group)
      and document.is_within(stack[high], group) {
    outsiders_meet_the_group(document, group, stack[low], stack[middle])

    // An outsider that's over one member is over the group, and so over the other member too.
    outsiders_meet_the_group(document, group, stack[high], stack[middle])
    one_is_under(document, stack[middle], stack[high])
  }
}

// Of two elements with one host, the higher level is on top, and a tie goes to the later one.
pub proof fn ties_follow_document_order(document: Document, low: Size, high: Size) {
  require low < high < document.nodes.size

  spec (a, b) = (order(document)[low], order(document)[high])
  claim if a > 0 and b > 0 and host(document, a) == host(document, b) {
    level(document, a).rank() <= level(document, b).rank()
      and if level(document, a) == level(document, b) { a < b }
  }
}

// The same without the idea of a host: siblings that are styled alike never trade places.
pub proof fn like_siblings_keep_their_order(document: Document, low: Size, high: Size) {
  require low < high < document.nodes.size

  spec (a, b) = (order(document)[low], order(document)[high])
  claim if a > 0
      and b > 0
      and document.parent(a) == document.parent(b)
      and document.nodes[a].style == document.nodes[b].style {
    a < b
  }
}

// The essay's point: against an outsider, a member does exactly as well as its group does.
pub proof fn outsiders_meet_the_group(
  document: Document,
  group: Size,
  member: Size,
  outsider: Size,
) {
  require group < document.nodes.size, member < document.nodes.size, outsider < document.nodes.size
  require is_sealed(document, group)
  require document.is_within(member, group), not document.is_within(outsider, group)
  decreases member + outsider
  claim is_under(document, member, outsider) == is_under(document, group, outsider)

  if member != group and outsider > 0 {
    if host(document, member) < host(document, outsider) {
      outsiders_meet_the_group(document, group, member, host(document, outsider))
    } else {
      outsiders_meet_the_group(document, group, host(document, member), outsider)
    }
  }
}

// Of two different elements, exactly one is under the other.
pub proof fn one_is_under(document: Document, a: Size, b: Size) {
  require a < document.nodes.size, b < document.nodes.size
  decreases a + b
  claim is_under(document, a, b) == (a != b and not is_under(document, b, a))

  if a > 0 and b > 0 {
    one_is_under(document, host(document, a), b)
    one_is_under(document, a, host(document, b))
  }
}

pub proof fn under_is_transitive(document: Document, a: Size, b: Size, c: Size) {
  require a < document.nodes.size, b < document.nodes.size, c < document.nodes.size
  decreases a + b + c
  claim if is_under(document, a, b) and is_under(document, b, c) { is_under(document, a, c) }

  if a > 0 and b > 0 and c > 0 {
    under_is_transitive(document, host(document, a), b, c)
    under_is_transitive(document, a, host(document, b), c)
    under_is_transitive(document, a, b, host(document, c))
    under_is_transitive(document, host(document, a), host(document, b), c)
    under_is_transitive(document, host(document, a), b, host(document, c))
    under_is_transitive(document, a, host(document, b), host(document, c))
  }
}

// Whatever holds an element's host holds the element too.
pub proof fn hosts_are_ancestors(document: Document, at: Size) {
  require 0 < at < document.nodes.size
  claim every ancestor: Size {
    if document.is_within(host(document, at), ancestor) { document.is_within(at, ancestor) }
  }
}

// The verdicts and the fixes go by `covers`, which says just what the paint order says.
pub proof fn covering_is_coming_later(document: Document, a: Size, b: Size) {
  require a < document.nodes.size, b < document.nodes.size

  spec stack = order(document)
  claim covers(document, document.nodes[stack[a]].part, document.nodes[stack[b]].part) == (a > b)

  one_is_under(document, stack[a], stack[b])
}

// Of two different elements that are both there, exactly one covers the other.
pub proof fn one_covers(document: Document, a: Part, b: Part) {
  claim covers(document, a, b)
    == (a != b
      and document.find(a) is not none
      and document.find(b) is not none
      and not covers(document, b, a))

  if document.find(a) is some(first) and document.find(b) is some(second) {
    one_is_under(document, first, second)
  }
}

// An element that has a level of its own is hosted by a sealed ancestor, with no other in between.
pub proof fn hosts_are_the_nearest_seals(document: Document, at: Size, group: Size) {
  require 0 < at < document.nodes.size, level(document, at) is not :in_flow
  require group < at, is_sealed(document, group), document.is_within(at, group)
  claim is_sealed(document, host(document, at)) and document.is_within(at, host(document, at))
  claim document.is_within(host(document, at), group)
}
