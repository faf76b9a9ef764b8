import random
import test_tabs { BrowserTab, css, open_blank_tab, open_tab, wait }
import ./steps { headline, layers, row, rows, shop_layers }

with test_tabs

test "a typed number is one step of Undo, and so is the next" {
  tab = open_tab("/")
  tab.type("z-index", "125")
  tab.click(row("chat"))
  expect tab.value("z-index") == "50"
  tab.type("z-index", "-1")
  expect layers(tab) == "body chat main glow card tooltip banner sticker header nav menu"

  tab.click("Undo")
  expect tab.value("z-index") == "50"
  tab.click("Undo")
  expect layers(tab) == shop_layers and tab.is_disabled("Undo")
}

test "what isn't a z-index is refused, and doesn't follow the selection" {
  tab = open_tab("/")
  tab.click(row("banner"))
  for text in ["top", "1.5", "2147483648.5"] {
    tab.paste("z-index", text)
    expect tab.is_visible(css(".inspector [role=alert]"))
    tab.click(row("nav"))
    expect tab.value("z-index") == "" and not tab.is_visible(css(".inspector [role=alert]"))
    tab.click(row("banner"))
  }

  expect tab.value("z-index") == "1" and tab.is_disabled("Undo")
}

test "a static element's z-index is kept, and said to be ignored" {
  tab = open_tab("/")
  tab.click(row("banner"))
  tab.type("position", "static")
  expect tab.is_visible("It’s ignored while the position is static.")
  expect layers(tab) == "body main banner header nav menu glow card tooltip sticker chat"
}

test "a number that's refused as it's typed leaves none of its digits on the page" {
  tab = open_tab("/")
  tab.click(row("chat"))
  tab.type("z-index", "2147483648.5")
  expect tab.is_visible(css(".inspector [role=alert]"))
  tab.press("tab")
  expect tab.value("z-index") == "50" and tab.is_disabled("Undo")
}

const rival_at_the_limit =
  "/?page=0.body+1.menu.absolute.z1+1.banner.relative.z2147483647&compare=menu.banner"

fn notes(tab: BrowserTab) -> List<Text> { tab.texts(css(".inspector small")) }

fn menus_number(tab: BrowserTab) -> List<Text> {
  tab.texts(css("#workbench .label.part-menu tspan"))
}

test "an enormous number is capped, ties with the largest, and is one step of Undo" {
  tab = open_tab(rival_at_the_limit)
  tab.type("z-index", "99999999999")
  expect tab.value("z-index") == "99999999999"
  expect notes(tab) == ["A browser caps it at 2147483647."]
  expect headline(tab) == ".banner covers .menu."
  expect tab.has_text(
    css("#workbench .reasons"),
    ".menu and .banner both count as 2147483647. The tie goes to .banner,",
  )

  tab.press("tab")
  expect tab.value("z-index") == "2147483647" and notes(tab).is_empty()
  tab.click("Undo")
  expect tab.value("z-index") == "1"
}

// A page's numbers are JavaScript's, so these also cross 2^53 and 2^63.
test "a number of any length is capped at its own end, and only then has a note" {
  tab = open_tab(rival_at_the_limit)
  for (text, counted) in [
    ("9".repeat(400), "2147483647"),
    ("-2147483649", "-2147483648"),
    ("9007199254740993", "2147483647"),
    ("-9223372036854775808", "-2147483648"),
    ("9223372036854775808", "2147483647"),
    ("-" + "9".repeat(400), "-2147483648"),
    ("2147483647", "2147483647"),
    ("-2147483648", "-2147483648"),
  ] {
    tab.type("z-index", "")
    tab.paste("z-index", text)
    expect menus_number(tab) == [counted]
    expect notes(tab) == if text == counted { [] } else { ["A browser caps it at {counted}."] }
    tab.press("tab")
    expect tab.value("z-index") == counted and notes(tab).is_empty()
  }
}

test "an enormous fraction is refused, and leaves the number from before its first key" {
  tab = open_tab(rival_at_the_limit)
  tab.type("z-index", "99999999999.5")
  expect notes(tab) == ["Use auto, or a whole number."] and menus_number(tab) == ["1"]
  tab.press("tab")
  expect tab.value("z-index") == "1"
}

test "a static element's enormous number is said to be both capped and ignored" {
  tab = open_tab("/")
  tab.click(row("nav"))
  tab.type("z-index", "99999999999")
  expect notes(tab)
    == ["It’s ignored while the position is static.", "A browser caps it at 2147483647."]
}

// A finger's drag leaves the focus in the field.
test "a move between two digits is a step of Undo by itself" {
  tab = open_blank_tab()
  tab.add_touch_screen()
  tab.visit("/")
  before = rows(tab)
  tab.type("z-index", "5")
  tab.finger_down(row("tooltip"), 20.0, 8.0)
  wait(1s)
  tab.finger_move(row("chat"), 40.0, 8.0)
  tab.finger_up()
  moved = rows(tab)
  tab.press("7")
  expect moved != before and tab.value("z-index") == "57"

  tab.click("Undo")
  expect (rows(tab), tab.value("z-index")) == (moved, "5")
  tab.click("Undo")
  expect (rows(tab), tab.value("z-index")) == (before, "5")
}

// The header's z-index as text, with what Undo and Redo would bring back.
data Record { past: List<Text> = [], now: Text = "", future: List<Text> = [] }

// What entering `text` all at once does.
fn Record.entering(self, text: Str) -> Record {
  counted = if text == "" {
    ""
  } else {
    number = text.to_int() else return self
    "{number.clamp(-2_147_483_648, 2_147_483_647)}"
  }

  if counted == @now { self } else { Record { past: @past + [@now], now: counted } }
}

// Events are fired at the buttons so that the field keeps the focus, as a browser may let it.
test "a run of keys does what its last text would alone, and anything else ends the run" {
  set_time_limit(3m)
  tab = open_tab("/")
  tab.focus("z-index")
  var rng = random.new(8), record = Record {}, before_run = Record {}, text = ""
  for _ in 0..150 {
    choice = rng.below(11)
    if choice == 10 and text.size <= 3 {
      tab.paste("z-index", "9999999999")
      text = "{text}9999999999"
      record = before_run.entering(text)
    } else if choice < 7 {
      key = if text.size > 3 or choice < 3 { "backspace" } else { ["1", "9", "7", "-"][choice - 3] }
      tab.press(key)
      text = if key == "backspace" { text.first_bytes(max(text.size - 1, 0)) } else { text + key }
      record = before_run.entering(text)
    } else {
      if choice == 7 and record.past.pop() is some(earlier) {
        tab.fire_event("Undo", "click")
        record.future.push(replace(edit record.now, earlier))
      } else if choice == 8 and record.future.pop() is some(later) {
        tab.fire_event("Redo", "click")
        record.past.push(replace(edit record.now, later))
      } else {
        tab.press("tab")
        tab.focus("z-index")
        tab.press("end")
      }

      before_run = record
      text = record.now
    }

    expect tab.value("z-index") == text
    expect tab.texts(css("#workbench .label.part-header tspan"))
      == [if record.now == "" { "auto" } else { record.now }]
    expect tab.is_disabled("Undo") == record.past.is_empty()
    expect tab.is_disabled("Redo") == record.future.is_empty()
  }
}

test "a checkbox takes the click that leaves the field, though a note goes with that" {
  tab = open_tab("/")
  for text in ["5", "top", "99999999999"] {
    tab.type("z-index", text)
    tab.hover("opacity")
    tab.pointer_down()
    wait(100ms)
    tab.pointer_up()
    expect tab.is_checked("opacity")
    tab.click("Start over")
  }
}

// How far down the workbench each of its controls is.
fn heights(tab: BrowserTab) -> List<F64> {
  top = tab.bounding_box(css("#bench")).y
  tab.bounding_boxes(css("#bench :is(button, input, select, [role=treeitem])"))
    .map(box => box.y - top)
}

test "leaving the field moves no control, whatever it holds and however wide the window is" {
  set_time_limit(2m)
  tab = open_tab("/")
  for width in [1280, 900, 320] {
    tab.resize(width, 600)
    for name in ["header", "nav"] {
      tab.click(row(name))
      for text in ["5", "top", "-99999999999"] {
        tab.type("z-index", "")
        tab.paste("z-index", text)
        while_typing = heights(tab)
        tab.press("tab")
        expect heights(tab) == while_typing
      }
    }
  }
}

test "each ticked effect shows its value" {
  tab = open_tab("/")
  values = css(".inspector .effects code")
  expect tab.texts(values) == ["blur(8px)"]
  tab.click("rotate")
  tab.click("opacity")
  tab.click("backdrop-filter")
  expect tab.texts(values) == ["0.99", "0deg"]
}
