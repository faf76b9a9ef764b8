import test_tabs { css, open_blank_tab, open_tab, wait }
import ./steps { row, rows }

with test_tabs

test "a number that's refused as it's typed leaves none of its digits on the page" {
  tab = open_tab("/")
  tab.click(row("chat"))
  tab.type("z-index", "2147483648")
  expect tab.is_visible(css(".inspector [role=alert]"))
  tab.press("tab")
  expect tab.value("z-index") == "50" and tab.is_disabled("Undo")
}

// A finger's drag leaves the focus in the field.
test "a move between two digits is a step of Undo by itself" {
  tab = open_blank_tab()
  tab.add_touch_screen()
  tab.visit("/")
  before = rows(tab)
  tab.type("z-index", "5")
  tab.finger_down(row("tooltip"), 20.0, 8.0)
  wait(1s)
  tab.finger_move(row("chat"), 40.0, 8.0)
  tab.finger_up()
  moved = rows(tab)
  tab.press("7")
  expect moved != before and tab.value("z-index") == "57"

  tab.click("Undo")
  expect (rows(tab), tab.value("z-index")) == (moved, "5")
  tab.click("Undo")
  expect (rows(tab), tab.value("z-index")) == (before, "5")
}
