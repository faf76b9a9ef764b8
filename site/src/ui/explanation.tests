import test_tabs { BrowserTab, css, open_tab }
import ../bench/steps { compare }

with test_tabs

const page = "0.body 1.main.opacity 2.header.relative 3.nav.sticky 4.menu.absolute.z9 5.chat 2.banner.relative.z2 3.sticker.absolute.z-1"

// One line of ancestors. The rival is in brackets, and what was never compared is in parentheses.
fn line(tab: BrowserTab, label: Str) -> Text {
  steps = "#workbench .trail[aria-label='{label}'] li"
  (rivals, unheard) =
    (tab.texts(css("{steps}.rival .name")), tab.texts(css("{steps}.unheard .name")))
  tab.texts(css("{steps} .name"))
    .map(name => if rivals.has(name) { "[{name}]" } else { name })
    .map(name => if unheard.any(other => name.contains(other)) { "({name})" } else { name })
    .join(" ")
}

test "the two lines of ancestors run together, and part at the rivals" {
  tab = open_tab("/?page={page.replace(" ", "+")}&compare=menu.nav")
  for (first, second, on_top, underneath) in [
    (".chat", ".sticker", "body .main [.banner] (.sticker)", "body .main [.nav] (.menu) (.chat)"),
    (".header", ".menu", "body .main [.nav] (.menu)", "body .main [.header]"),
    (".nav", ".chat", "body .main .nav [.menu] (.chat)", "body .main [.nav]"),
    ("body", ".banner", "body [.main] (.banner)", "[body]"),
  ] {
    compare(tab, first, second)
    expect (line(tab, "On top"), line(tab, "Underneath")) == (on_top, underneath)
    expect tab.count(css("#workbench .trail.won[aria-label='On top']")) == 1
    expect tab.count(css("#workbench .trail.won")) == 1
  }
}
