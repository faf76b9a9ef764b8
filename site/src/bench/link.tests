import ../model/samples { ShopPart, own_sample, sample, small_sample }

test "a link reads back as its page and its pair, if that's two of its elements" (
  seed: u32,
  first: ShopPart,
  second: ShopPart,
) {
  for document in [sample(seed), small_sample(seed)] {
    setup = Setup { document, pair: (first, second) }
    is_a_pair = first != second and document.parts().has(first) and document.parts().has(second)
    expect read_query(query_for(setup)) == if is_a_pair { some(setup) } else { none }
  }
}

test "so does a reader's page, in characters that an address leaves alone" (seed: u32) {
  document = own_sample(seed)
  setup = Setup { document, pair: (document.nodes[1].part, :body) }
  query = query_for(setup)
  expect read_query(query) == setup
  expect query.bytes.all(c => c is 'a'..='z' | 'A'..='Z' | '0'..='9' or "?=&+-._~".has(c))
}

test "a link's value has to be one that the text box would load as it is" {
  expect read("0.body 1.menu.opacity~50_25", "body.menu") is not none
  for effect in [
    "opacity~1", "opacity~url_28a_29", "scale~", "scale~none", "scale~var_28--a_29", "scale~_FF",
    "scale~1_3Bcolor_3Ared", "scale~1_7Da_7B", "scale~_00", "will_change~top",
  ] {
    expect read("0.body 1.menu.{effect}", "body.menu") is none
  }
}
