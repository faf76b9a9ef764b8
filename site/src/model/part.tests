fn name_for(selector: Str) -> Text? {
  part = try Part.from_selector(selector)
  expect Part.from_name(part.name()) == part and Part.from_selector(part.selector()) == part
  part.name()
}

test name_for {
  ".main"  => "main"
  ".Main"  => "class-Main"
  "#main"  => "id-main"
  "MAIN"   => "tag-main"
  "Body"   => "body"
  ".body"  => "class-body"
  ".--a_1" => "class---a_1"
  "HTML"   => none
  ".2xl"   => none
  "#-1"    => none
  ".-"     => none
  "."      => none
  ".#a"    => none
  ".a.b"   => none
  ".café"  => none
}

test "a name can be 40 characters long, and no longer" {
  for start in [".", "#", ""] {
    expect name_for(start + "a".repeat(40)) is not none and name_for(start + "a".repeat(41)) is none
  }
}
