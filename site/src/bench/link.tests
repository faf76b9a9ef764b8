import ../model/samples { sample, small_sample }

test "a link reads back as its page and its pair, if that's two of its elements" (
  seed: u32,
  first: Part,
  second: Part,
) {
  for document in [sample(seed), small_sample(seed)] {
    setup = Setup { document, pair: (first, second) }
    query = query_for(setup).replace("+", " ")
    (page, compare) = (query.strip_prefix("?page=") else "").cut_text("&compare=")
    is_a_pair = first != second and document.parts().has(first) and document.parts().has(second)
    expect read(page, compare else "") == if is_a_pair { some(setup) } else { none }
  }
}
