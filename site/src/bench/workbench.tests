import test_tabs { BrowserTab, css, open_tab }
import ./steps { headline, layers, row, rows, shop_layers }

with test_tabs

test "unsealing the header frees the menu, and Undo and Redo follow" {
  tab = open_tab("/")
  expect layers(tab) == shop_layers and tab.is_disabled("Undo") and tab.is_disabled("Start over")
  tab.click("backdrop-filter")
  expect layers(tab) == "body main header nav glow card tooltip banner sticker chat menu"
  expect headline(tab) == ".menu covers .banner."

  tab.click("Undo")
  expect layers(tab) == shop_layers and tab.is_checked("backdrop-filter")
  tab.click("Redo")
  expect headline(tab) == ".menu covers .banner." and tab.is_disabled("Redo")
}

test "an element with two effects stays sealed until both are off" {
  tab = open_tab("/")
  tab.click("opacity")
  expect tab.has_text(
    css("#workbench .reasons"),
    "by opacity: 0.99 and backdrop-filter: blur(8px),",
  )
  tab.click("backdrop-filter")
  expect layers(tab) == shop_layers and tab.is_checked("opacity")
  expect tab.has_text(css("#workbench .reasons"), "inside .header by opacity: 0.99,")
  tab.click("opacity")
  expect headline(tab) == ".menu covers .banner."
}

test "a dragged element takes its children along, and starting over can be undone" {
  tab = open_tab("/")
  tab.drag(row("nav"), row("chat"))
  moved = "body main header glow card tooltip banner sticker chat nav menu"
  expect layers(tab) == moved
  tab.click("Start over")
  expect layers(tab) == shop_layers
  tab.click("Undo")
  expect layers(tab) == moved
}

fn drop_above(tab: BrowserTab, dragged: Str, target: Str) {
  tab.hover(row(dragged))
  tab.pointer_down()
  tab.point_at(row(target), 20.0, 8.0)
  tab.point_at(row(target), 20.0, 0.0)
  tab.pointer_up()
}

test "an element that's dropped on the top edge of a row lands just before it" {
  tab = open_tab("/")
  drop_above(tab, "chat", "glow")
  expect rows(tab) == "body .header .nav .menu .main .banner .sticker .chat .glow .card .tooltip"
}

test "an element that's dropped above the body goes first inside it" {
  tab = open_tab("/")
  drop_above(tab, "card", "body")
  expect rows(tab) == "body .card .tooltip .header .nav .menu .main .banner .sticker .glow .chat"
}

test "wherever the line is drawn, no row but the body's ends up on the wrong side of it" {
  set_time_limit(2m)
  tab = open_tab("/")
  tab.click("Skip to the workbench")
  names = tab.texts(css("#workbench .element .name"))
  for dragged in [".menu", ".glow"] {
    others = names.filter(name => name != dragged)
    for at, target in others {
      drop_above(tab, dragged.replace(".", ""), target.replace(".", ""))
      line = max(at, 1)
      expect rows(tab) == (others[..line] + [dragged] + others[line..]).join(" ")
    }

    tab.click("Start over")
  }
}

test "the workbench names the keys that move an element, and each of them does" {
  tab = open_tab("/")
  tab.click("Skip to the workbench")
  expect tab.has_text(css("#bench"), "Or select one, and press Alt, Shift and an arrow key.")

  tab.click(row("glow"))
  for (key, expected) in [
    ("up", ".main .glow .banner .sticker .card .tooltip .chat"),
    ("down", ".main .banner .sticker .glow .card .tooltip .chat"),
    ("left", ".main .banner .sticker .card .tooltip .glow .chat"),
  ] {
    tab.press("alt+shift+{key}")
    expect rows(tab) == "body .header .nav .menu {expected}"
  }

  // Going back into .main leaves the rows in order, so only the depth shows it.
  level = css("#workbench [role=treeitem]:has([data-part=glow])")
  expect tab.attribute(level, "aria-level") == "2"
  tab.press("alt+shift+right")
  expect tab.attribute(level, "aria-level") == "3"
}

test "each row of the tree sums up its element's style" {
  tab = open_tab("/")
  expect ["header", "menu", "card", "chat"].flat_map(
    name => tab.texts(css("#workbench .element[data-part={name}] small"))
  ) == ["relative · backdrop-filter", "absolute · z 9999", "transform", "fixed · z 50"]
}

test "a drag that's called off changes nothing" {
  tab = open_tab("/")
  tab.hover(row("chat"))
  tab.hover(row("menu"))
  tab.pointer_down()
  tab.point_at(row("chat"), 20.0, 8.0)
  tab.press("escape")
  tab.pointer_up()
  expect layers(tab) == shop_layers and tab.is_disabled("Undo")
}

test "the body has no styles to change" {
  tab = open_tab("/")
  expect tab.count(css(".inspector input")) == 14
  tab.click(row("body"))
  expect tab.count(css(".inspector input")) == 0
}

test "no row goes missing when a branch is emptied or a leaf gets a child" {
  tab = open_tab("/")
  elements = css("#workbench .element")
  tab.drag(row("menu"), row("chat"))
  expect tab.count(elements) == 11
  tab.click("Undo")
  expect tab.count(elements) == 11
  tab.click("Redo")
  expect tab.count(elements) == 11
}

test "padlocks and gold numbers mark just the sealed elements" {
  tab = open_tab("/")
  tab.click(row("banner"))
  tab.type("position", "static")
  expect tab.texts(css("#workbench .element:has(.seal) .name"))
    == [".header", ".menu", ".sticker", ".card", ".tooltip", ".chat"]
  expect tab.texts(css("#workbench .label:has(.sealed)"))
    == [".header auto", ".menu 9999", ".card auto", ".tooltip 100", ".sticker 5", ".chat 50"]
}

test "a chapter's page can be taken to the workbench as it stands, and that can be undone" {
  tab = open_tab("/")
  tab.click(css("#negative .choices button", text: ".card"))
  tab.click(css("#negative .switches label", text: ".card transform: scale(1)"))
  tab.click("Open in the workbench")
  expect layers(tab) == "body glow header main card" and headline(tab) == ".card covers .glow."
  expect tab.texts(css(".inspector h3")) == ["Styles of .card"]
  tab.click("Undo")
  expect layers(tab) == shop_layers
}
