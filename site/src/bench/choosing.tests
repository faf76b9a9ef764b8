import test_tabs { css, open_tab, wait }
import ./steps { headline, row }

with test_tabs

fn listed(name: Str) -> Text { css(".paint-order button", text: name) }

test "the paint order lists each element once, with brackets round the groups" {
  tab = open_tab("/")
  expect tab.texts(css(".paint-order li")).join(" ").replace(" ", "")
    == "body.main[.header.nav.menu].glow[.card.tooltip][.banner.sticker].chat"

  tab.click(row("main"))
  tab.click("isolation")
  expect tab.texts(css(".paint-order li")).join(" ").replace(" ", "")
    == "body[.header.nav.menu][.main.glow[.card.tooltip][.banner.sticker]].chat"
}

test "any two picks in a row are compared, and a repeated one changes nothing" {
  tab = open_tab("/")
  tab.click(listed(".tooltip"))
  tab.click(listed(".sticker"))
  tab.click(listed(".sticker"))
  expect headline(tab) == ".sticker is above .tooltip, though they don’t overlap."
  expect tab.texts(css("#workbench .rival")) == [".banner 1", ".card auto"]
  expect tab.texts(css(".paint-order [aria-pressed=true]")) == [".tooltip", ".sticker"]
  expect tab.texts(css(".inspector h3")) == ["Styles of .sticker"]
}

test "an element can't be compared with itself" {
  tab = open_tab("/")
  tab.type("First element", ".menu")
  expect (tab.value("First element"), tab.value("Second element")) == ("menu", "banner")
  tab.type("Second element", ".chat")
  expect headline(tab) == ".chat covers .menu."
}

test "a click in the picture picks what's on top there, and a drag doesn't" {
  tab = open_tab("/")
  picture = css("#workbench .stage > svg")
  tab.click(css("#workbench .label.part-card text"))
  tab.type(css("#workbench .tilt input"), "0")
  wait(2s)

  // This is where the sticker, the banner and the menu all overlap.
  tab.point_at(picture, 465.0, 180.0)
  tab.pointer_down()
  tab.pointer_up()
  expect (tab.value("First element"), tab.value("Second element")) == ("card", "sticker")

  tab.point_at(picture, 100.0, 180.0)
  tab.pointer_down()
  tab.point_at(picture, 200.0, 180.0)
  tab.pointer_up()
  expect tab.value("Second element") == "sticker"
}

test "a drag straight up the picture picks nothing" {
  tab = open_tab("/")
  picture = css("#workbench .stage > svg")
  tab.type(css("#workbench .tilt input"), "0")
  wait(2s)
  tab.point_at(picture, 100.0, 330.0)
  tab.pointer_down()
  tab.point_at(picture, 100.0, 100.0)
  tab.pointer_up()
  expect (tab.value("First element"), tab.value("Second element")) == ("banner", "menu")
}

test "in every direction, a wobble is still a click, and a drag isn't even if it comes back" {
  set_time_limit(2m)
  tab = open_tab("/")
  picture = css("#workbench .stage > svg")
  tab.type(css("#workbench .tilt input"), "0")
  wait(2s)
  for eighth in 0..8 {
    angle = F64(eighth) * 0.785
    for (distance, second) in [(40.0, "menu"), (3.0, "card")] {
      tab.point_at(picture, 100.0, 330.0)
      tab.pointer_down()
      tab.point_at(picture, 100.0 + distance * angle.cos(), 330.0 + distance * angle.sin())
      tab.point_at(picture, 100.0, 330.0)
      tab.pointer_up()
      expect tab.value("Second element") == second
      wait(1s)
    }

    tab.click("Start over")
  }
}

test "a touch that's interrupted picks nothing" {
  tab = open_tab("/")
  label = css("#workbench .label.part-card text")
  tab.hover(label)
  spot = tab.bounding_box(label)
  frame = tab.bounding_box(css(".bench"))
  tab.finger_down(css(".bench"), spot.x - frame.x + 10.0, spot.y - frame.y + spot.height / 2.0)
  tab.cancel_touch()
  expect tab.value("Second element") == "menu"
  tab.finger_down(css(".bench"), spot.x - frame.x + 10.0, spot.y - frame.y + spot.height / 2.0)
  tab.finger_up()
  expect tab.value("Second element") == "card"
}
