import test_tabs { css, open_tab }
import ../stage/pictures { drawn, labeled }

with test_tabs

test "the score counts the predictions that the picture bears out" {
  tab = open_tab("/")
  var hits = 0
  for round in 1..=8 {
    choice = css("#practice .choices button:first-child")
    name = tab.texts(choice)[0]
    other = tab.texts(css("#practice .choices button:last-child"))[0]
    tab.click(choice)
    expect labeled(tab, "#practice") == drawn(tab, "#practice")
    stack = drawn(tab, "#practice").words().map(part => ".{part}")
    if (stack.find(name) else -1) > (stack.find(other) else -1) { hits += 1 }
    expect tab.texts(css(".score")) == ["{hits} of {round} right"]
    tab.click("Next puzzle")
  }

  expect 0 < hits < 8
}

test "a double click neither skips an answer nor guesses for the reader" {
  tab = open_tab("/")
  choice = css("#practice .choices button:first-child")
  tab.point_at(choice, 30.0, 25.0)
  tab.double_click(choice)
  expect tab.is_visible("Next puzzle")
  tab.double_click("Next puzzle")
  expect tab.is_visible(choice)
}
