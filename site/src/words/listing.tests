import ../model/part { shop_parts }
import ../model/notation { literal }
import ../model/paint { covers }
import ../model/samples { ShopPart, sample }

test "rules nest as their elements do, and bystanders are left out" {
  document =
    literal("0.body 1.header.opacity 2.nav 3.menu.absolute.z9 2.chat 1.card.fixed 1.banner.z1")
  expect of(document, [:banner, :menu]).lines() == [
    ".header \{",
    "  opacity: 0.99;",
    "  .nav \{",
    "    .menu \{",
    "      position: absolute;",
    "      z-index: 9;",
    "    }",
    "  }",
    "}",
    ".banner \{",
    "  z-index: 1;",
    "}",
  ]
}

// The page that a reader would take a listing to mean, going by its braces.
fn read_back(css: Str) -> Document {
  var text = "0.body", depth = 0
  for line in css.lines() {
    (start, value) = line.trim().replace(";", "").cut_text(": ")
    if start == "}" {
      depth -= 1
    } else if start.strip_suffix(" \{") is some(selector) {
      depth += 1
      text.add(" {depth}{selector}")
    } else {
      text.add(match start {
        "position" => ".{value else ""}"
        "z-index" => ".z{value else ""}"
        else => ".{start.replace("-", "_")}"
      })
    }
  }

  expect depth == 0
  literal(text)
}

test "a listing tells a reader all that's needed to predict its pair" (
  seed: u32,
  a: ShopPart,
  b: ShopPart,
) {
  document = sample(seed)
  expect read_back(of(document, shop_parts)) == document
  expect covers(read_back(of(document, [a, b])), a, b) == covers(document, a, b)
}
