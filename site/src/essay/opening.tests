import test_tabs { css, open_tab }

with test_tabs

test "the menu stays under the banner, up to the largest number there is" {
  tab = open_tab("/")
  for number in ["99", "999", "99999", "9999999", "2147483647"] {
    tab.click("Raise the number")
    expect tab.texts(css(".opening output")) == [number]
    expect tab.count(css(".opening .layer[data-part=menu] ~ .layer[data-part=banner]")) == 1
  }

  expect tab.is_disabled("Raise the number")
}
