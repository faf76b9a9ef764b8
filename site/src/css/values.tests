// What a declaration comes to, in a word.
fn meaning(declaration: Str) -> Text {
  found = tokens.of(declaration)
  setting = (read(found[0], found[2..]).setting) catch _ { return "refused" }
  match setting {
    none => "skipped"
    some(:position(position)) => position.name
    some(:z_index(number)) => if number.z_index() is some(z_index) { "{z_index}" } else { "auto" }
    some(:effect(_, value)) => value else "no seal"
  }
}

test meaning {
  "POSITION: Sticky"                        => "sticky"
  "position: -webkit-sticky"                => "refused"
  `position: "fixed"`                       => "refused"
  `z-\69ndex: \41uto`                       => "auto"
  "z-index: +007"                           => "7"
  "z-index: -99999999999"                   => "-2147483648"
  "z-index: 1.5"                            => "refused"
  "z-index: 1/**/0"                         => "refused"
  `z-index: \35`                            => "refused"
  "z-index: calc(1)"                        => "refused"
  "isolation: ISOLATE"                      => "ISOLATE"
  "isolation: auto"                         => "no seal"
  "isolation: none"                         => "refused"
  "TRANSFORM: None"                         => "no seal"
  "transform: banana"                       => "banana"
  "filter: blur(1px)  /* soft */\n sepia()" => "blur(1px) sepia()"
  "filter: blur(VAR(--soft))"               => "refused"
  `mask-image: url("var(a)  inherit")`      => `url("var(a)  inherit")`
  "scale: 1"                                => "1"
  "scale: Revert-Layer"                     => "refused"
  "mix-blend-mode: normal"                  => "no seal"
  "mix-blend-mode: screen"                  => "screen"
  "will-change: auto"                       => "no seal"
  "will-change: will-change, z-index"       => "skipped"
  "will-change: opacity scale"              => "skipped"
  "will-change: top,Opacity , scale"        => "Opacity, scale"
  "will-change: opacity, unset"             => "refused"
  "will-change: unset,"                     => "refused"
  "will-change: var(--a) top"               => "refused"
  "color: var(--ink)"                       => "skipped"
  "display: inherit"                        => "skipped"
}

test "an opacity seals below 1 or 100%, and has to be a plain number" {
  for value in ["0", ".5", "+0.999", "-3", "5E-1", "99.9%", "2%", "1e-999", "-1e999"] {
    expect meaning("opacity: {value}") == value
  }

  for value in ["1", "1.0", "1.5", "100%", "1e2%", ".1e+1", "1e999", "0.99999999"] {
    expect meaning("opacity: {value}") == "no seal"
  }

  for value in ["none", "1.", ".", "0. 5", "50 %", "5%%", "-+1", "1e", "1px", "nan", "calc(.5)"] {
    expect meaning("opacity: {value}") == "refused"
  }
}

test "each effect's usual value seals, and none takes var() or inherit" {
  for effect in Effect.all {
    expect meaning(effect.usual().declaration()) == effect.usual().value
    expect meaning("{effect.property}: var(--a)") == "refused"
    expect meaning("{effect.property}: inherit") == "refused"
  }
}
