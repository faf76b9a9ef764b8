import test_tabs { css, open_tab }
import ./steps { headline, layers, row, send_to_a_friend, shop_layers }

with test_tabs

test "a copied link opens the same page and pair in another browser" {
  tab = open_tab("/")
  tab.drag(row("tooltip"), row("body"))
  tab.type("z-index", "-7")
  tab.type("Second element", ".tooltip")

  friend = send_to_a_friend(tab)
  expect layers(friend) == layers(tab) and layers(friend) != shop_layers
  expect headline(friend) == ".tooltip covers .banner."
  expect friend.bounding_box(css(".bench")).y < 400.0
}

test "a link that's too long for a server goes after the #, and opens like any other" {
  address = "a".repeat(20_000)
  long = "/#?page=0.body+1.header.filter~url_28{address}_29+2.menu&compare=header.menu"
  tab = open_tab(long)
  expect tab.has_text(css("#workbench .reasons"), "by filter: url({address}).")
  tab.click("Copy link")
  expect tab.copied()?.ends_with(long) == true

  tab.click("opacity")
  tab.reload()
  expect tab.address() == "/" and tab.is_checked("opacity") and tab.is_checked("filter")

  friend = open_tab(long, browser: "friend")
  friend.click("Find out why")
  friend.reload()
  expect layers(friend) == "body header menu"
}
