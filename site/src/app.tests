import test_tabs { css, open_tab }

with test_tabs

test "the whole essay fits a phone, with every question answered" {
  tab = open_tab("/")
  tab.resize(360, 740)
  for chapter in ["ties", "position", "seal", "versions", "negative", "moving", "practice"] {
    tab.click(css("#{chapter} .choices button:first-child"))
  }

  expect tab.count(css("figcaption")) == 7
  expect not tab.overflows_horizontally(css("html"))
}

test "the opening's links lead to the essay and the workbench" {
  tab = open_tab("/")
  tab.click("Skip to the workbench")
  expect 0.0 <= tab.bounding_box(css("#workbench")).y + 1.0 < 200.0
  tab.click("Find out why")
  expect 0.0 <= tab.bounding_box(css("#ties")).y + 1.0 < 200.0
}

test "random use breaks nothing" {
  set_time_limit(3m)
  open_tab("/").run_random_steps(80)
}
