import test_tabs { css, open_tab }
import ./link
import ./state { Setup }
import ../model/samples { sample }

with test_tabs

const agreement = "Your browser stacked real elements in exactly this order."

test "the browser's answer lasts only until the page changes" {
  tab = open_tab("/")
  tab.click("Check with my browser")
  expect tab.is_visible(agreement) and tab.count(css("[data-probe]")) == 0
  tab.click("opacity")
  expect not tab.is_visible(agreement) and tab.is_visible("Check with my browser")
}

test "Chromium stacks sixty random pages as the model does" {
  set_time_limit(4m)
  tab = open_tab("/")
  for seed in 0..60 {
    tab.visit("/{link.query_for(Setup { document: sample(u32(seed)), pair: (:menu, :banner) })}")
    expect tab.is_enabled("Start over")
    tab.click("Check with my browser")
    expect tab.texts(css(".second-opinion")) == [agreement]
  }
}
