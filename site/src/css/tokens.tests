fn pieces(css: Str) -> Text {
  found = of(css) catch refusal { return "{refusal.line}: {refusal.reason}" }
  found.map(token => token.text).join("|")
}

test pieces {
  `.a-1{b:c(1.5)}`                  => `.|a-1|{|b|:|c(|1|.|5|)|}`
  `a/* " } */b`                     => "a|b"
  `"a;/*}" 'b"\''`                  => `"a;/*}"|'b"\''`
  "'a\\\nb'"                        => "'a\\\nb'"
  `URL( a;b}/*\).png ) url( "a)" )` => `URL( a;b}/*\).png )|url(|"a)"|)`
  `a\;b \6e one`                    => `a\;b|\6e one`
  "a\r\n\r/*/"                      => "3: This comment is never closed."
  "\n'a\nb'"                        => "2: This string is never closed."
  "url(a b)"                        => "1: This “url(” is never closed, or its address needs quotes."
  "a\\"                             => "1: This backslash has nothing to escape."
  "\{\nblur(2px;\n}"                => "2: This “blur(” is never closed."
  "\{\n) }"                         => "2: This “)” has nothing to close."
  "\{ }\n\{\n"                      => "2: This “\{” is never closed."
}

test "a keyword is read through its case and its escapes" {
  expect of(`NoNe \6e one n\00006Fne no\ne \0 \d800 \110000`).map(token => token.keyword() else "")
    == ["none", "none", "none", "none", "\u{fffd}".repeat(3)]
}

test "a bracket is as deep as what's round it" {
  expect of(`a { b([c]) }`).map(token => token.depth) == [0, 0, 1, 2, 3, 2, 1, 0]
}

const scraps: List<Text> = [
  "a",
  "url",
  "(b)",
  `\6e`,
  `\ `,
  " ",
  "\n",
  "/**/",
  "/",
  "*",
  "'  '",
  "url( c )",
  "é",
]

test "tokens read back from their text" (picks: List<u8>) {
  first = of(picks.map(pick => scraps[pick % scraps.size]).join("")) catch _ { return }
  again = of(text_of(first))
  expect again.map(token => (token.kind, token.text))
    == first.map(token => (token.kind, token.text))
  expect text_of(again) == text_of(first)
}
