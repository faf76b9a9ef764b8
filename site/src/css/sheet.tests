import ../model/notation
import ../model/samples { own_sample, sample }
import ../words/listing

fn page(css: Str) -> Text {
  sheet = read(css) catch refusal { return "{refusal.line}: {refusal.reason}" }
  notation.write(sheet.document).replace("0.body ", "")
}

test page {
  `.card{.glow{}#a{B{}}}.chat{}`    => "1.card 2.glow 2.id-a 3.tag-b 1.chat"
  `.a {} .A {} #a {} a {}`          => "1.class-a 1.class-A 1.id-a 1.tag-a"
  `.card { ; z-index: 1;; .glow { z-index: 2 }; Z-Index/**/ : 3 }` => "1.card.z3 2.glow.z2"
  `.card { z-index: 1 !important; z-index: 2 ! /**/ IMPORTANT; z-index: 3 }` => "1.card.z2"
  `.card { scale: none!important; scale: 2; will-change: scale; will-change: top }` => "1.card"
  `.card { --a: { z-index: 1; .glow {} }; --b:; content: "}"; a: url(;z-index:1) }` => "1.card"
  ""                                => "1: There has to be a rule, such as “.menu \{ }”."
  `z-index: 1`                      => "1: “z-index: 1” is outside any rule."
  `.a {}; .b {}`                    => "1: “;” is outside any rule."
  `@import "a";`                    => "1: “@import \"a\"” is an at-rule, and those can’t be read here."
  `a {} A {}`                       => "1: “A” comes twice. Each element needs a name of its own."
  `.a { {} }`                       => "1: This rule has no selector."
  `.a { z-index 1 }`                => "1: “z-index 1” isn’t a property, a colon and a value."
  `.a { z-index: !important }`      => "1: “z-index” has no value."
  `.a { scale: 1 !imp }`            => "1: A “!” can only begin “!important”, at the end of a value."
  ".a \{\ncolor: red\nz-index: 1 }" => "3: A semicolon is missing before “z-index”."
}

test "a refusal gives the line and the reason" {
  for (line, reason) in [
    (`.a { }`, "comes twice"),
    (`.b .c { }`, "isn’t one class"),
    (`. b { }`, "isn’t one class"),
    (`.b:hover { }`, "isn’t one class"),
    (`.b { a:hover { } }`, "isn’t one class"),
    (`.b { & .c { } }`, "isn’t one class"),
    (`body { }`, "is the page itself"),
    (`.b { HTML { } }`, "is the page itself"),
    (`@media print { }`, "is an at-rule"),
    (`.b { @apply z-10; }`, "is an at-rule"),
    (`.b { z-index: 1.5 }`, "a whole number"),
    (`.b { filter: var(--blur) }`, "uses var()"),
    (`.b { position: inherit }`, "uses “inherit”"),
    (`.b {`, "never closed"),
  ] {
    answer = page(".a \{ }\n{line}\n")
    expect answer.starts_with("2: ") and answer.contains(reason)
  }
}

test "there can be 24 rules, and the next is refused at its line" {
  rules = List.filled_by(25, at => ".n{at} \{\n")
  expect read(rules[..24].join("") + "}".repeat(24)).document.nodes[24].depth == 24
  expect page(rules.join("") + "}".repeat(25))
    == "25: “.n24” is one rule too many. There can be 24."
}

test "what's skipped is listed once, and only a z-index that counts is said to be capped" {
  sheet = read(
    `.card { TOP: 0; --Ink: red; will-change: left, opacity; z-index: 99999999999; z-index: 1 } .glow { top: 1px; opacity: 1; z-index: -99999999999 }`
  )
  expect sheet.skipped == [
    Skipped { name: "top" },
    Skipped { name: "--Ink" },
    Skipped { name: "left", is_in_will_change: true },
  ]
  expect sheet.capped == [:glow]
}

test "a page's listing reads back as that page, with nothing skipped" (seed: u32) {
  for document in [sample(seed), own_sample(seed)] {
    expect read(listing.of(document, document.parts()))
      == Sheet { document, skipped: [], capped: [] }
  }
}

const scraps: List<Text> = [
  "none", "no", "ne", `\6e`, `\`, " ", "\r\n", "/**/", "/", "*", "'", "(;)", "url(a)", "!important",
  ";scale:", ";will-change:", "opacity", ",", ":", "}#b\{filter:", "\u{0}", "`",
]

test "so does whatever page an odd text loads as" (picks: List<u8>) {
  text = picks.map(pick => scraps[pick % scraps.size])
  for start in 0..text.size {
    for end in start..=min(start + 6, text.size) {
      sheet = read(".a \{ rotate: {text[start..end].join("")} }") catch _ { continue }
      expect read(listing.of(sheet.document, sheet.document.parts())).document == sheet.document
    }
  }
}
