// Why no fix is missed: any single change that works has a stand-in among the candidates, which is
// of the same kind and works too. None of this runs.
part of fixes

spec fn stand_in(document: Document, change: Change) -> Change {
  match change {
    :set_z_index(part, some(number)) => :set_z_index(part, nearest_telling(document, number))
    :set_effect(part, _, true) => :set_effect(part, :isolation, true)
    else => change
  }
}

// Going toward zero, it stops short of the first number that the page uses.
spec fn nearest_telling(document: Document, number: ZIndex) -> ZIndex {
  decreases Int(number).abs()
  claim is_telling(document, result)
    and (result < 0) == (number < 0)
    and (result > 0) == (number > 0)
  claim every node in document.nodes {
    (number_of(node) < result) == (number_of(node) < number)
      and (number_of(node) > result) == (number_of(node) > number)
  }

  prove number_of(document.nodes[0]) == 0

  if is_telling(document, number) { return number }
  nearest_telling(document, if number > 0 { number - 1 } else { number + 1 })
}

proof fn stand_ins_work(document: Document, change: Change, chosen: Part, other: Part) {
  require change is not :raise(..)
  require lifts(document, change, chosen, other), not covers(document, chosen, other)

  spec twin = stand_in(document, change)
  claim kind_of(twin) == kind_of(change)
  claim is_candidate(document, twin, chosen, other) and lifts(document, twin, chosen, other)

  if document.after(change) is some(one) {
    if not likeness.has_a_say(document, (chosen, other), change.part()) {
      likeness.bystanders_have_no_say(document, change, one, chosen, other)
    }

    if twin != change and document.after(twin) is some(two) {
      stand_ins_look_alike(document, change, one, two, (chosen, other))
      likeness.like_pages_agree(one, two, chosen, other)
    }
  }
}

proof fn stand_ins_look_alike(
  document: Document,
  change: Change,
  one: Document,
  two: Document,
  pair: (Part, Part),
) {
  require change is :set_z_index(_, some(_)) | :set_effect(_, _, true)
  require document.after(change) == one, document.after(stand_in(document, change)) == two
  claim likeness.look_alike(one, two, pair)

  prove every part: Part {
    if part != change.part() {
      one.style_of(part) == document.style_of(part)
        and two.style_of(part) == document.style_of(part)
    }
  }

  if change is :set_effect(part, effect, _) {
    prove one.style_of(part) is some(first) and first.applied(effect) is not none
    prove two.style_of(part) is some(second) and second.applied(:isolation) is not none
  }

  prove every part: Part {
    if one.find(part) is not none { likeness.stands_alike(one, two, part) }
  }

  prove every a: Part {
    every b: Part {
      likeness.ranks_below(one, a, b) == likeness.ranks_below(two, a, b)
    }
  }

  prove every a: Part {
    every b: Part { precedes(one, a, b) == precedes(two, a, b) }
  }
}
