import test_tabs { BrowserTab, css, open_tab }
import ./steps { visit }
import ../model/notation { literal }
import ../model/paint
import ../model/samples { own_sample, sample }
import ../model/style { Effect }

with test_tabs

const agreement = "Your browser stacked real elements in exactly this order."

// Has the browser stack the workbench's page, and returns the order that it saw.
fn check(tab: BrowserTab) -> Text? {
  tab.click("Check with my browser")
  expect tab.texts(css(".second-opinion")) == [agreement]
  tab.attribute(css(".second-opinion .success"), "data-seen")
}

test "the browser's answer lasts only until the page changes" {
  tab = open_tab("/")
  tab.click("Check with my browser")
  expect tab.is_visible(agreement) and tab.count(css("[data-probe]")) == 0
  tab.click("opacity")
  expect not tab.is_visible(agreement) and tab.is_visible("Check with my browser")
}

test "Chromium stacks sixty random pages as the model does" {
  set_time_limit(4m)
  tab = open_tab("/")
  for seed in 0..60 {
    document = sample(u32(seed))
    visit(tab, document, (:menu, :banner))
    expect tab.is_enabled("Start over")
    expect check(tab) == paint.order(document).map(at => document.nodes[at].part.name()).join(" ")
  }
}

test "and thirty of a reader's, whose values would move or hide their boxes" {
  set_time_limit(4m)
  tab = open_tab("/")
  for seed in 0..30 {
    document = own_sample(u32(seed))
    visit(tab, document, (:body, document.nodes[1].part))
    expect check(tab) == paint.order(document).map(at => document.nodes[at].part.name()).join(" ")
  }
}

test "the browser disagrees about a value that was taken on trust, if it would drop it" {
  tab = open_tab(
    "/?page=0.body+1.header.scale~banana+2.menu.absolute.z9+1.banner.relative.z1&compare=menu.banner"
  )
  tab.click("Check with my browser")
  expect tab.is_visible("Your browser disagrees. It says: body, .header, .banner, .menu.")
}

// A random page seldom hangs on one seal, so a value that seals nothing could get past those.
test "in Chromium, each seal traps the menu by itself, and nothing else does" {
  set_time_limit(2m)
  tab = open_tab("/")
  seals = Effect.all.map(effect => effect.name) + ["fixed", "sticky", "relative.z0", "absolute.z0"]
  for style in seals + ["static", "z0", "relative", "absolute"] {
    tab.visit(
      "/?page=0.body+1.header.{style}+2.menu.absolute.z9+1.banner.relative.z1&compare=menu.banner"
    )
    expect check(tab)
      == if seals.has(style) { "body header menu banner" } else { "body header banner menu" }
  }
}

test "a browser that sees another order, or misses an element, doesn't agree" {
  mock = literal("0.body 1.menu.absolute 1.banner")
  expect agrees(mock, [:body, :banner, :menu])
  expect not agrees(mock, [:body, :menu, :banner]) and not agrees(mock, [:body, :banner])
}
