// Ctrl+Z is the browser's own. It mustn't garble a field that the workbench writes in too.
import random
import test_tabs { BrowserTab, open_tab, wait }
import ./steps { bar_page, bring_back, first_fix, paste_over, row, text_box }

with test_tabs

// The box moves a test to Chromium, which has an undo to try.
fn open_with_box() -> BrowserTab {
  tab = open_tab("/")
  tab.click("Use my own page")
  tab.click(row("chat"))
  tab
}

test "Ctrl+Z after a fix leaves the box and the reader's text alone, and still takes back typing" {
  tab = open_tab("/")
  tab.click("Use my own page")
  paste_over(tab, text_box, bar_page)
  tab.click("Load")
  tab.click(first_fix)
  fixed = tab.value(text_box)
  tab.press("ctrl+z")
  expect tab.value(text_box) == fixed and fixed.contains("z-index: 2;")

  tab.click("Undo")
  tab.click(bring_back)
  expect tab.value(text_box) == bar_page

  tab.press_in(text_box, "ctrl+end")
  tab.press("x")
  expect tab.value(text_box) == "{bar_page}x"
  tab.press("ctrl+z")
  expect tab.value(text_box) == bar_page
}

test "Ctrl+Z after Undo doesn't join a deleted number to the one that came back" {
  tab = open_with_box()
  tab.press_in("z-index", "ctrl+a")
  tab.press("backspace")
  tab.click("Undo")
  tab.press("ctrl+z")
  expect tab.value("z-index") == "50" and tab.is_disabled("Undo")
}

test "the z-index field is rewritten as it's left, and doesn't take the focus back" {
  tab = open_with_box()
  tab.click(row("header"))
  tab.type("z-index", "007")
  tab.press("tab")
  expect tab.value("z-index") == "7" and tab.is_focused("opacity")
  tab.type("z-index", "008")
  tab.press("shift+tab")
  expect tab.value("z-index") == "8" and tab.is_focused("position")
}

fn click_if_offered(tab: BrowserTab, target: Str) -> Bool {
  if tab.count(target) == 0 or tab.is_disabled(target) { return false }
  wait(1s)  // A quicker click could be taken for half of a double one.
  tab.click(target)
  true
}

fn edit_in(tab: BrowserTab, field: Str, text: Str, edit rng: random.Rng) {
  if rng.below(2) == 0 { return paste_over(tab, field, text) }
  tab.press_in(field, ["ctrl+a", "ctrl+home", "ctrl+end"][rng.below(3)])
  tab.press(["backspace", "delete", "7"][rng.below(3)])
}

// Each press has to leave a text that the field has held before.
fn undo_and_redo(tab: BrowserTab, field: Str, held: Set<Text>, edit rng: random.Rng) {
  if rng.below(2) == 0 { tab.focus(field) }
  for _ in 0..=rng.below(3) {
    tab.press(if rng.below(3) > 0 { "ctrl+z" } else { "ctrl+shift+z" })
    expect held.has(tab.value(field))
  }
}

test "the box only goes back to a text that it held, and only brings back one that was written" {
  set_time_limit(6m)
  tab = open_with_box()
  var rng = random.new(1), held = Set<Text>(), written = Set<Text>(), brought_back = 0
  for step in 0..120 {
    _ = held.add(tab.value(text_box))
    match rng.below(8) {
      0 | 1 => {
        edit_in(tab, text_box, ".chat \{ top: 0 } .n{step} \{ position: fixed }", edit rng)
        _ = written.add(tab.value(text_box))
      }
      2 => _ = click_if_offered(tab, "Load")
      3 => _ = click_if_offered(tab, first_fix)
      4 => _ = click_if_offered(tab, "Undo")
      5 => if click_if_offered(tab, bring_back) {
        expect written.has(tab.value(text_box))
        brought_back += 1
      }
      else => undo_and_redo(tab, text_box, held, edit rng)
    }
  }

  expect brought_back >= 5
}

test "the z-index field only goes back to a text that it held, whatever rewrites it" {
  set_time_limit(6m)
  tab = open_with_box()
  var rng = random.new(1), held = Set.of([tab.value("z-index")])
  for round in 0..30 {
    for _ in 0..=rng.below(2) {
      edit_in(tab, "z-index", ["{round}", "0{round}", "top"][rng.below(3)], edit rng)
      _ = held.add(tab.value("z-index"))
    }

    // Leaving the field rewrites it too, if it isn't a plain number.
    if not click_if_offered(tab, ["Undo", "Redo", "Start over"][rng.below(3)]) { tab.press("tab") }
    _ = held.add(tab.value("z-index"))
    undo_and_redo(tab, "z-index", held, edit rng)
  }
}
