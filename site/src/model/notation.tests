import ./samples { own_sample, sample, small_sample }

test "a document reads back as it was written" (seed: u32) {
  for document in [sample(seed), small_sample(seed), own_sample(seed)] {
    expect read(write(document)) == document
  }
}

test "text that isn't a tree of known elements is refused" {
  expect read("0.body 1.menu.fixed.z-4.opacity") is not none
  for text in [
    "",
    "1.menu",
    "0.body.z1",
    "0.body 2.menu",
    "0.body 0.menu",
    "0.body 1.menu 1.menu",
    "0.body 1.footer",
    "0.body 1.menu.z",
    "0.body 1.menu.z2147483648",
    "0.body 1",
    "0.body 1.menu 1.class-menu",
    "0.body 1.tag-body",
    "0.body 1.tag-html",
    "0.body 1.class-<b>",
    "0.body {List.filled_by(25, at => "1.class-n{at}").join(" ")}",
  ] {
    expect read(text) is none
  }
}
