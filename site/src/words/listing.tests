import ../model/notation { literal }

test "rules nest as their elements do, and bystanders are left out" {
  document =
    literal("0.body 1.header.opacity 2.nav 3.menu.absolute.z9 2.chat 1.card.fixed 1.banner.z1")
  expect of(document, [:banner, :menu]).lines() == [
    ".header \{",
    "  opacity: 0.99;",
    "  .nav \{",
    "    .menu \{",
    "      position: absolute;",
    "      z-index: 9;",
    "    }",
    "  }",
    "}",
    ".banner \{",
    "  z-index: 1;",
    "}",
  ]
}
