import test_tabs { BrowserTab, css, open_tab }
import ./steps { bar_page, first_fix, headline, layers, load, paint_order, row, shop_layers }

with test_tabs

const damage_notice = "That link is damaged, so the workbench hasn’t changed."

test "a link opens with its parameters in any order and among others, and one after the # wins" {
  tab = open_tab("/?compare=menu.banner&page=0.body%201.menu.opacity+1.banner&utm_source=mail")
  expect paint_order(tab) == "body .banner .menu"
  tab.visit(
    "/?page=0.body+1.menu+1.banner&compare=menu.banner#?page=0.body+1.card+1.chat&compare=card.chat"
  )
  expect paint_order(tab) == "body .card .chat"
}

test "a damaged link leaves the page that the tab had" {
  tab = open_tab("/")
  load(tab, bar_page)
  tab.visit("/?page=0.body+2.menu")
  expect tab.is_visible(damage_notice) and paint_order(tab) == "body .bar .drop .promo"
}

test "a damaged link says so, and leaves the usual page" {
  query = each(
    "page=0.body+1.menu+3.nav&compare=menu.nav",
    "page=0.body+1.menu&compare=menu.nav",
    "page=0.body+1.menu&compare=menu.menu",
    "page=0.body+1.menu",
  )
  tab = open_tab("/?{query}")
  expect tab.is_visible(damage_notice)
  expect layers(tab) == shop_layers
}

test "a reload keeps what the reader has built" {
  tab = open_tab("/")
  tab.click("backdrop-filter")
  tab.reload()
  expect headline(tab) == ".menu covers .banner."
}

test "a reload doesn't put a link's page back over the reader's changes to it" {
  tab = open_tab("/?page=0.body+1.menu+1.banner&compare=menu.banner")
  tab.click("opacity")
  tab.reload()
  expect layers(tab) == "body banner menu"
}

const small_page = "/?page=0.body+1.header+2.menu+1.banner&compare=menu.banner"

// The whole page and the pair.
fn on_the_bench(tab: BrowserTab) -> List<Text> {
  tab.texts(css("#workbench .element")) + [tab.value("First element"), tab.value("Second element")]
}

fn change_by(tab: BrowserTab, way: Str) {
  match way {
    "number" => tab.type("z-index", "-12")
    "drag" => tab.drag(row("menu"), row("body"))
    "pair" => tab.type("First element", "body")
    "fix" => tab.click(first_fix)
    "chapter" => {
      tab.click(css("#negative .choices button:first-child"))
      tab.click("Open in the workbench")
    }
    else => tab.click(way)
  }
}

test "however the workbench is changed, a reload keeps it, and another tab doesn't touch it" {
  set_time_limit(3m)
  start = each("/", small_page)
  (tab, other) = (open_tab(start), open_tab("/"))
  other.click("transform")
  for ways in [
    ["number"],
    ["fix"],
    ["drag"],
    ["pair"],
    ["chapter"],
    ["filter", "opacity", "Undo"],
    ["Start over"],
  ] {
    before = on_the_bench(tab)
    for way in ways { change_by(tab, way) }
    built = on_the_bench(tab)
    other.click("opacity")
    tab.reload()
    expect built != before and on_the_bench(tab) == built
  }

  expect tab.browser_messages() == []
}

test "a link that's opened over the reader's page can be undone, even after a reload" {
  tab = open_tab("/")
  tab.click("backdrop-filter")
  built = on_the_bench(tab)
  tab.visit(small_page)
  tab.reload()
  expect layers(tab) == "body header menu banner" and tab.address() == small_page
  tab.click("Undo")
  expect on_the_bench(tab) == built
}

test "if the workbench can't be kept, the browser asks before it's lost" {
  tab = open_tab("/")
  tab.set_storage_full(true)
  tab.click("opacity")
  tab.reload()
  expect tab.browser_messages() == ["Leave site?"]
}

test "a link leaves the address at the first change, and the reader stays where they are" {
  tab = open_tab(small_page)
  tab.focus("z-index")
  place = tab.bounding_box("z-index")
  tab.press("4")
  expect tab.address() == "/" and tab.is_focused("z-index") and tab.value("z-index") == "4"
  expect tab.bounding_box("z-index").y == place.y
}

test "what's kept is passed over if it can't be read" {
  tab = open_tab("/")
  tab.store(:tab, "workbench", "?page=0.body+2.menu")
  tab.reload()
  expect layers(tab) == shop_layers
}

test "after Back to a link's address, a reload keeps the reader's changes, and the link still opens" {
  address = "/?page=0.body+1.menu+1.banner&compare=menu.banner"
  tab = open_tab(address)
  tab.click("Skip to the workbench")
  tab.click("opacity")
  tab.back()
  expect layers(tab) == "body banner menu"
  tab.reload()
  expect layers(tab) == "body banner menu"

  tab.visit(address)
  expect layers(tab) == "body menu banner"
  tab.click("Undo")
  expect layers(tab) == "body banner menu" and tab.is_checked("opacity")
}
