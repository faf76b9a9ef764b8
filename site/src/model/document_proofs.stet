// Why a change does what changes.stet says. None of this runs.
part of document

// A restyling leaves every element where it was.
proof fn restyling_is_as_named(before: Document, change: Change, at: Size, after: Document) {
  require change is not :move(..), before.find(change.part()) == at
  require changes.is_restyled(
    before.nodes[at].style,
    change,
    after.nodes.get(at)?.style else Style {},
  )
  require after.nodes.size == before.nodes.size
  require every line, node in before.nodes {
    after.nodes[line]
      == if line == at { Node { ..node, style: after.nodes[at].style } } else { node }
  }

  claim changes.restyles_as_named(before, change, after)
  claim changes.reparents_as_named(before, change, after)
  claim changes.reorders_as_named(before, change, after)
}

// The lines from `start` up to `end` are lifted out, and put back ahead of the line at `gap`, as a
// child of `parent`. These are all indexes from before the move.
spec data Splice { start: Size, end: Size, parent: Size, gap: Size }

spec fn Splice.fits(self, document: Document) -> Bool {
  size = document.nodes.size
  0 < @start < size
    and @end == document.end_of(@start)
    and @parent < size
    and not (@start <= @parent < @end)
    and @parent < @gap <= document.end_of(@parent)
    and (@gap == size or document.nodes[@gap].depth <= document.nodes[@parent].depth + 1)
    and (@gap <= @start or @end <= @gap)
}

// Where a line ends up.
spec fn Splice.landing(self, at: Int) -> Int {
  if @start <= at < @end {
    return at + @gap - if @gap <= @start { @start } else { @end }
  }

  if @gap <= at < @start { return at + (@end - @start) }
  if @end <= at < @gap { at - (@end - @start) } else { at }
}

// Where a line came from.
spec fn Splice.origin(self, at: Int) -> Int {
  claim if @start <= @end and (@gap <= @start or @end <= @gap) { @landing(result) == at }

  length = @end - @start
  first = @landing(@start)
  if first <= at < first + length { return at - first + @start }
  if first + length <= at < @end { return at - length }
  if @start <= at < first { at + length } else { at }
}

spec fn Splice.carries(self, document: Document, at: Size, nodes: [Node]) -> Bool {
  require @fits(document), at < document.nodes.size, nodes.size == document.nodes.size

  (was, now) = (document.nodes[at], nodes[@landing(at)])
  shift = document.nodes[@parent].depth + 1 - document.nodes[@start].depth
  now.part == was.part
    and now.style == was.style
    and now.depth == was.depth + if @start <= at < @end { shift } else { 0 }
}

spec fn Splice.gives(self, document: Document, nodes: [Node]) -> Bool {
  @fits(document)
    and nodes.size == document.nodes.size
    and every at in 0..nodes.size { @carries(document, at, nodes) }
}

spec fn splice_for(document: Document, start: Size, parent: Size, before: Part?) -> Splice {
  require start < document.nodes.size, parent < document.nodes.size

  gap = if before is some(sibling) {
    document.find(sibling) else 0
  } else {
    document.end_of(parent)
  }

  Splice { start, end: document.end_of(start), parent, gap }
}

proof fn splicing_makes_a_tree(document: Document, splice: Splice, nodes: [Node]) {
  require splice.gives(document, nodes)
  claim is_tree(nodes)

  prove every at in 0..nodes.size { nodes[at].part == document.nodes[splice.origin(at)].part } by {
    prove splice.carries(document, splice.origin(at), nodes)
  }

  prove every later in 0..nodes.size {
    every earlier in 0..later { nodes[earlier].part != nodes[later].part }
  } by {
    prove splice.origin(earlier) != splice.origin(later)
  }
}

proof fn splicing_keeps_parents(before: Document, splice: Splice, after: Document, at: Size) {
  require splice.gives(before, after.nodes), 0 < at < before.nodes.size

  spec parent = if at == splice.start { splice.parent } else { before.parent(at) }
  claim after.parent(splice.landing(at)) == splice.landing(parent)

  spec (low, high) = (splice.landing(parent), splice.landing(at))
  prove every line in low + 1..high { after.nodes[line].depth >= after.nodes[high].depth } by {
    prove splice.carries(before, splice.origin(line), after.nodes)
  }
}

proof fn splicing_keeps_elements(before: Document, splice: Splice, after: Document, part: Part) {
  require splice.gives(before, after.nodes)
  claim if before.find(part) is some(at) {
    after.find(part) is some(now) and now == splice.landing(at)
  } else {
    after.find(part) is none
  }

  claim after.style_of(part) == before.style_of(part)

  if after.find(part) is some(at) { prove splice.carries(before, splice.origin(at), after.nodes) }
}

proof fn move_is_as_named(before: Document, change: Change, splice: Splice, after: Document) {
  require splice.gives(before, after.nodes)
  require change is :move(part, parent, next)
    and before.find(part) == splice.start
    and before.find(parent) == splice.parent
    and splice == splice_for(before, splice.start, splice.parent, next)
  claim changes.restyles_as_named(before, change, after)
  claim changes.reparents_as_named(before, change, after)
  claim changes.reorders_as_named(before, change, after)

  prove every part: Part { after.style_of(part) == before.style_of(part) } by {
    splicing_keeps_elements(before, splice, after, part)
  }

  prove every part: Part {
    changes.parent_of(after, part)
      == if part == change.part() {
        some(before.nodes[splice.parent].part)
      } else {
        changes.parent_of(before, part)
      }
  } by {
    splicing_keeps_elements(before, splice, after, part)
    if before.find(part) is some(at) and at > 0 {
      splicing_keeps_parents(before, splice, after, at)
      prove splice.carries(before, before.parent(at), after.nodes)
    }
  }

  prove every part: Part {
    if before.find(part) is some(at) {
      after.find(part) is some(now) and now == splice.landing(at)
    } else {
      after.find(part) is none
    }
  }
}
