import ../model/samples { ShopPart, sample, small_sample }

test "a link reads back as its page and its pair, if that's two of its elements" (
  seed: u32,
  first: ShopPart,
  second: ShopPart,
) {
  for document in [sample(seed), small_sample(seed)] {
    setup = Setup { document, pair: (first, second) }
    is_a_pair = first != second and document.parts().has(first) and document.parts().has(second)
    expect read_query(query_for(setup)) == if is_a_pair { some(setup) } else { none }
  }
}
