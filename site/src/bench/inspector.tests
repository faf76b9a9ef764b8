import random
import test_tabs { css, open_blank_tab, open_tab, wait }
import ./steps { row, rows }

with test_tabs

test "a number that's refused as it's typed leaves none of its digits on the page" {
  tab = open_tab("/")
  tab.click(row("chat"))
  tab.type("z-index", "2147483648")
  expect tab.is_visible(css(".inspector [role=alert]"))
  tab.press("tab")
  expect tab.value("z-index") == "50" and tab.is_disabled("Undo")
}

// A finger's drag leaves the focus in the field.
test "a move between two digits is a step of Undo by itself" {
  tab = open_blank_tab()
  tab.add_touch_screen()
  tab.visit("/")
  before = rows(tab)
  tab.type("z-index", "5")
  tab.finger_down(row("tooltip"), 20.0, 8.0)
  wait(1s)
  tab.finger_move(row("chat"), 40.0, 8.0)
  tab.finger_up()
  moved = rows(tab)
  tab.press("7")
  expect moved != before and tab.value("z-index") == "57"

  tab.click("Undo")
  expect (rows(tab), tab.value("z-index")) == (moved, "5")
  tab.click("Undo")
  expect (rows(tab), tab.value("z-index")) == (before, "5")
}

// The header's z-index as text, with what Undo and Redo would bring back.
data Record { past: List<Text> = [], now: Text = "", future: List<Text> = [] }

// What entering `text` all at once does.
fn Record.entering(self, text: Str) -> Record {
  if text == @now or (text != "" and text.to_int() is none) { return self }
  Record { past: @past + [@now], now: text }
}

// Events are fired at the buttons so that the field keeps the focus, as a browser may let it.
test "a run of keys does what its last text would alone, and anything else ends the run" {
  set_time_limit(3m)
  tab = open_tab("/")
  tab.focus("z-index")
  var rng = random.new(8), record = Record {}, before_run = Record {}, text = ""
  for _ in 0..120 {
    choice = rng.below(10)
    if choice < 7 {
      key = if text.size > 3 or choice < 3 { "backspace" } else { ["1", "9", "7", "-"][choice - 3] }
      tab.press(key)
      text = if key == "backspace" { text.first_bytes(max(text.size - 1, 0)) } else { text + key }
      record = before_run.entering(text)
    } else {
      if choice == 7 and record.past.pop() is some(earlier) {
        tab.fire_event("Undo", "click")
        record.future.push(replace(edit record.now, earlier))
      } else if choice == 8 and record.future.pop() is some(later) {
        tab.fire_event("Redo", "click")
        record.past.push(replace(edit record.now, later))
      } else {
        tab.press("tab")
        tab.focus("z-index")
        tab.press("end")
      }

      before_run = record
      text = record.now
    }

    expect tab.value("z-index") == text
    expect tab.texts(css("#workbench .label.part-header tspan"))
      == [if record.now == "" { "auto" } else { record.now }]
    expect tab.is_disabled("Undo") == record.past.is_empty()
    expect tab.is_disabled("Redo") == record.future.is_empty()
  }
}
