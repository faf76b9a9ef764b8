// What a comparison of two elements depends on. None of this runs.
import ./changes { holds, parent_of, precedes }
import ./document { Change, Document }
import ./paint { covers, host, is_sealed, is_under, level, nearest_host }
import ./paint_proofs
import ./part { Part }

// Whether the part is one of the pair, or an ancestor of one.
pub spec fn has_a_say(document: Document, pair: (Part, Part), part: Part) -> Bool {
  holds(document, part, pair.0) or holds(document, part, pair.1)
}

// Those that have a say in one page have the same parents and seals in the other, and are in the
// same order, both in the document and by level.
pub spec fn look_alike(one: Document, two: Document, pair: (Part, Part)) -> Bool {
  every a: Part {
    if has_a_say(one, pair, a) {
      stands_alike(one, two, a) and every b: Part {
        if has_a_say(one, pair, b) { compare_alike(one, two, a, b) }
      }
    }
  }
}

pub spec fn stands_alike(one: Document, two: Document, part: Part) -> Bool {
  parent_of(one, part) == parent_of(two, part)
    and one.style_of(part) is some(first)
    and two.style_of(part) is some(second)
    and first.is_sealed() == second.is_sealed()
    and (first.level() is :in_flow) == (second.level() is :in_flow)
}

pub spec fn compare_alike(one: Document, two: Document, a: Part, b: Part) -> Bool {
  precedes(one, a, b) == precedes(two, a, b) and ranks_below(one, a, b) == ranks_below(two, a, b)
}

pub spec fn ranks_below(document: Document, a: Part, b: Part) -> Bool {
  document.style_of(a) is some(first)
    and document.style_of(b) is some(second)
    and first.level().rank() < second.level().rank()
}

// Nothing else has any bearing on which of the pair is on top.
pub proof fn like_pages_agree(one: Document, two: Document, upper: Part, lower: Part) {
  require look_alike(one, two, (upper, lower))
  claim if covers(one, upper, lower) { covers(two, upper, lower) }

  if one.find(upper) is some(high) and one.find(lower) is some(low) {
    if two.find(upper) is some(high_twin) and two.find(lower) is some(low_twin) {
      twins_stack_alike(one, two, (upper, lower), low, low_twin, high, high_twin)
    }
  }
}

// The indexes that an element with a say has in the two pages.
spec fn are_twins(one: Document, two: Document, pair: (Part, Part), at: Size, twin: Size) -> Bool {
  at < one.nodes.size
    and twin < two.nodes.size
    and one.nodes[at].part == two.nodes[twin].part
    and has_a_say(one, pair, one.nodes[at].part)
}

proof fn twins_match(one: Document, two: Document, pair: (Part, Part), at: Size, twin: Size) {
  require look_alike(one, two, pair), are_twins(one, two, pair, at, twin)
  claim (at == 0) == (twin == 0) and is_sealed(one, at) == is_sealed(two, twin)
  claim (level(one, at) is :in_flow) == (level(two, twin) is :in_flow)
  claim if at > 0 { are_twins(one, two, pair, one.parent(at), two.parent(twin)) }

  spec part = one.nodes[at].part
  prove one.find(part) == at and two.find(part) == twin and stands_alike(one, two, part)
}

proof fn twins_compare_alike(
  one: Document,
  two: Document,
  pair: (Part, Part),
  a: Size,
  a_twin: Size,
  b: Size,
  b_twin: Size,
) {
  require look_alike(one, two, pair)
  require are_twins(one, two, pair, a, a_twin), are_twins(one, two, pair, b, b_twin)
  claim (a < b) == (a_twin < b_twin) and (a == b) == (a_twin == b_twin)
  claim paint.goes_first(one, a, b) == paint.goes_first(two, a_twin, b_twin)

  spec (first, second) = (one.nodes[a].part, one.nodes[b].part)
  prove compare_alike(one, two, first, second) and compare_alike(one, two, second, first)
}

proof fn searches_match(
  one: Document,
  two: Document,
  pair: (Part, Part),
  at: Size,
  twin: Size,
  is_in_flow: Bool,
) {
  require look_alike(one, two, pair), are_twins(one, two, pair, at, twin)
  decreases at
  claim are_twins(
    one,
    two,
    pair,
    nearest_host(one, at, is_in_flow),
    nearest_host(two, twin, is_in_flow),
  )

  twins_match(one, two, pair, at, twin)
  if at > 0 {
    searches_match(one, two, pair, one.parent(at), two.parent(twin), is_in_flow)
  }
}

proof fn hosts_match(one: Document, two: Document, pair: (Part, Part), at: Size, twin: Size) {
  require look_alike(one, two, pair), are_twins(one, two, pair, at, twin), at > 0
  claim twin > 0 and are_twins(one, two, pair, host(one, at), host(two, twin))

  twins_match(one, two, pair, at, twin)
  searches_match(one, two, pair, one.parent(at), two.parent(twin), level(one, at) is :in_flow)
}

proof fn twins_stack_alike(
  one: Document,
  two: Document,
  pair: (Part, Part),
  a: Size,
  a_twin: Size,
  b: Size,
  b_twin: Size,
) {
  require look_alike(one, two, pair)
  require are_twins(one, two, pair, a, a_twin), are_twins(one, two, pair, b, b_twin)
  decreases a + b
  claim is_under(one, a, b) == is_under(two, a_twin, b_twin)

  twins_match(one, two, pair, a, a_twin)
  twins_match(one, two, pair, b, b_twin)
  twins_compare_alike(one, two, pair, a, a_twin, b, b_twin)
  if a > 0 and b > 0 {
    hosts_match(one, two, pair, a, a_twin)
    hosts_match(one, two, pair, b, b_twin)  // Both climb to hosts that are twins again.
    spec (host_a, host_a_twin) = (host(one, a), host(two, a_twin))
    spec (host_b, host_b_twin) = (host(one, b), host(two, b_twin))
    twins_compare_alike(one, two, pair, host_a, host_a_twin, host_b, host_b_twin)
    twins_compare_alike(one, two, pair, a, a_twin, host_b, host_b_twin)
    twins_stack_alike(one, two, pair, a, a_twin, host_b, host_b_twin)
    twins_stack_alike(one, two, pair, host_a, host_a_twin, b, b_twin)
  }
}

// A change to an element that has no say can't reverse a comparison.
pub proof fn bystanders_have_no_say(
  before: Document,
  change: Change,
  after: Document,
  upper: Part,
  lower: Part,
) {
  require before.after(change) == after, not has_a_say(before, (upper, lower), change.part())
  claim covers(after, upper, lower) == covers(before, upper, lower)

  spec pair = (upper, lower)

  prove every part: Part {
    if has_a_say(before, pair, part) {
      not changes.is_carried(before, change, part)
        and before.style_of(part) == after.style_of(part)
        and stands_alike(before, after, part)
    }
  }

  prove look_alike(before, after, pair)
  prove look_alike(before, after, (lower, upper))
  like_pages_agree(before, after, upper, lower)
  like_pages_agree(before, after, lower, upper)  // Whichever of them was on top stays there.
  paint_proofs.one_covers(before, upper, lower)
}
