import test_tabs { BrowserTab, css, open_tab, wait }

with test_tabs

test "the menu stays under the banner, up to the largest number there is" {
  tab = open_tab("/")
  for number in ["99", "999", "99999", "9999999", "2147483647"] {
    tab.click("Raise the number")
    expect tab.texts(css(".opening output")) == [number]
    expect tab.count(css(".opening .layer[data-part=menu] ~ .layer[data-part=banner]")) == 1
  }

  expect tab.is_disabled("Raise the number")
}

fn middle_of(tab: BrowserTab, part: Str) -> F64 {
  box = tab.bounding_box(css(".opening .layer[data-part={part}] .sheet"))
  box.y + box.height / 2.0
}

test "tilting shows the menu sealed in with the header, under the banner" {
  tab = open_tab("/")
  tab.click("Raise the number")
  tab.click("Tilt the page")
  wait(2s)
  expect tab.texts(css(".opening .label"))
    == ["body", ".main flow", ".card flow", ".header auto", ".nav flow", ".menu 99", ".banner 1"]
  expect tab.count(css(".opening [data-group]")) == 1
  expect tab.count(css(".opening .layer[data-part=menu] [data-group=header]")) == 1
  expect middle_of(tab, "banner") < middle_of(tab, "menu") - 20.0

  tab.click("Lay it flat")
  wait(2s)
  expect middle_of(tab, "banner") == middle_of(tab, "menu")
}

test "dragging the picture tilts it, until the pointer is let go" {
  tab = open_tab("/")
  picture = css(".opening .stage > svg")
  tab.point_at(picture, 100.0, 300.0)
  tab.pointer_down()
  tab.point_at(picture, 600.0, 300.0)
  tab.pointer_up()
  tab.point_at(picture, 50.0, 300.0)
  expect tab.value(css(".opening .tilt input")) == "100"
}

test "the pin, the case and the labels line up with the layers that they're about" {
  tab = open_tab("/")
  tab.click("Tilt the page")
  wait(2s)
  (header, menu, banner) =
    (middle_of(tab, "header"), middle_of(tab, "menu"), middle_of(tab, "banner"))

  pins = tab.bounding_boxes(css(".opening .pin ellipse"))
  expect (pins[0].y - pins[1].y - (menu - banner)).abs() < 1.0

  // The case clears its lowest and highest members by about 9 pixels each.
  floor = tab.bounding_box(css(".opening .floor"))
  lid = tab.bounding_box(css(".opening .lid"))
  expect 16.0 < floor.y - lid.y - (header - menu) < 20.0

  dots = ["header", "menu", "banner"].map(
    part => tab.bounding_box(css(".opening .label.part-{part} circle"))
  )
  (header_dot, menu_dot, banner_dot) = (
    dots[0].y + dots[0].height / 2.0,
    dots[1].y + dots[1].height / 2.0,
    dots[2].y + dots[2].height / 2.0,
  )
  expect (header_dot - banner_dot - (header - banner)).abs() < 1.0
  bracket = tab.bounding_box(css(".opening .bracket"))
  expect banner_dot < bracket.y < menu_dot < header_dot < bracket.y + bracket.height
}
