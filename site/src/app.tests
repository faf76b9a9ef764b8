import test_tabs { css, open_blank_tab, open_tab, wait }

with test_tabs

test "the whole essay fits a phone, with every question answered" {
  tab = open_tab("/")
  tab.resize(360, 740)
  for chapter in ["ties", "position", "seal", "versions", "negative", "moving", "practice"] {
    tab.click(css("#{chapter} .choices button:first-child"))
  }

  expect tab.count(css("figcaption")) == 7
  expect not tab.overflows_horizontally(css("html"))
}

test "the page opens at its top, and picking a layer doesn't scroll it" {
  tab = open_blank_tab()
  tab.resize(390, 800)
  tab.visit("/")
  wait(1s)
  expect tab.bounding_box(css(".opening")).y == 0.0

  label = css("#workbench .label.part-chat text")
  tab.hover(label)
  before = tab.bounding_box(css(".bench")).y
  tab.click(label)
  wait(1s)
  expect tab.texts(css(".element.selected .name")) == [".chat"]
  expect tab.bounding_box(css(".bench")).y == before
}

test "the opening's links lead to the essay and the workbench" {
  tab = open_tab("/")
  tab.click("Skip to the workbench")
  expect 0.0 <= tab.bounding_box(css("#workbench")).y + 1.0 < 200.0
  tab.click("Find out why")
  expect 0.0 <= tab.bounding_box(css("#ties")).y + 1.0 < 200.0
}

test "random use breaks nothing" {
  set_time_limit(3m)
  open_tab("/").run_random_steps(80)
}
