test "a z-index seals a positioned element, even when it's zero" {
  expect not Style { position: :relative }.is_sealed()
  expect Style { position: :relative, z_index: 0 }.seals() == ["z-index: 0"]
  expect Style { position: :absolute, z_index: -3 }.level() == :numbered(-3)
}

test "a static element ignores its z-index, sealed or not" {
  plain = Style { z_index: 999 }
  expect plain.ignores_z_index() and not plain.is_sealed() and plain.level() == :in_flow

  faded = Style { z_index: 999, effects: [Effect.opacity.usual()] }
  expect faded.level() == :numbered(0)
  expect faded.seals() == ["opacity: 0.99"]
}

test "fixed and sticky seal with no z-index" {
  expect Style { position: :fixed }.seals() == ["position: fixed"]
  expect Style { position: :sticky }.seals() == ["position: sticky"]
}

test "effects are listed once each, in one order" {
  var style = Style { position: :relative, z_index: 2 }
  style.set_effect(:isolation, true)
  style.set_effect(:opacity, true)
  style.set_effect(:opacity, true)
  style.set_effect(:filter, false)
  expect style.declarations()
    == ["position: relative", "z-index: 2", "opacity: 0.99", "isolation: isolate"]

  style.set_effect(:opacity, false)
  expect style.effects == [Effect.isolation.usual()]
}

test "an effect keeps its own value until it's removed, and comes back with the usual one" {
  var style = Style { effects: [Applied { effect: :scale, value: "1.5" }] }
  style.set_effect(:scale, true)
  style.set_effect(:opacity, true)
  expect style.seals() == ["opacity: 0.99", "scale: 1.5"]

  style.set_effect(:scale, false)
  style.set_effect(:scale, true)
  expect style.seals() == ["opacity: 0.99", "scale: 1"]
}
