import test_tabs { BrowserTab, css, open_tab, wait }

with test_tabs

fn predict(tab: BrowserTab, chapter: Str, name: Str) {
  tab.click(css("#{chapter} .choices button", text: name))
}

test "nothing gives the answer away before the prediction" {
  tab = open_tab("/")
  answers = css("#ties :is(.layer, .label, .explanation, .moral)")
  expect tab.count(answers) == 0
  predict(tab, "ties", ".banner")
  expect tab.count(answers) > 0 and tab.count(css("#ties .choices")) == 0
  expect tab.texts(css("#ties p.mark")) == ["Right. You predicted .banner."]
}

test "a wrong prediction is corrected and explained, and then the page tilts" {
  tab = open_tab("/")
  predict(tab, "ties", ".menu")
  expect tab.texts(css("#ties p.mark")) == ["Not quite. You predicted .menu, and it was .banner."]
  expect tab.texts(css("#ties p.headline")) == [".banner covers .menu."]
  expect tab.texts(css("#ties .rival")) == [".banner auto", ".menu auto"]
  expect tab.value(css("#ties .tilt input")) == "0"
  wait(2s)
  expect tab.value(css("#ties .tilt input")) == "100"
  expect tab.texts(css("#ties .label.compared")) == [".menu auto", ".banner auto"]
}
