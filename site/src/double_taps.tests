// The second half of a double tap lands on whatever the first has put under her thumb.
import test_tabs { BrowserTab, css, wait }
import ./judge {
  cell, change_mark, finish_bridges, mark, prefer, press_keys, row, start_own_sheet, tap,
  tap_at_once, text_of,
}
import ./phone { open_phone, open_screen, saved_text }

with test_tabs

fn double_tap(tab: BrowserTab, target: Str, gap: Duration = 150ms) {
  wait(400ms)
  spot = tab.bounding_box(target)
  tab.point_at(target, spot.width / 2.0, spot.height / 2.0)
  for _ in 0..2 {
    tab.pointer_down()
    tab.pointer_up()
    wait(gap)
  }
}

test "the second half of a double tap doesn't press the key that appears under it" {
  set_time_limit(120s)
  tab = open_phone()
  tap(tab, "Mark Spaghetti Bridges")
  for expected in ["7 8 – – = –", "7 8 9 – = –"] {
    tap_at_once(tab, css(".keys button", text: "9"), within: css(".dock"))
    expect row(tab, "Spaghetti Bridges") == expected
    wait(400ms)
  }
}

test "a double tap on Next doesn't send her marks to the project after the next" {
  set_time_limit(120s)
  tab = open_phone()
  tap(tab, "Mark Spaghetti Bridges")
  double_tap(tab, "Next: Solar Oven")
  press_keys(tab, "6")
  expect row(tab, "Solar Oven") == "6 – – – = –"
}

test "on a phone that's held sideways, a double tap on Cancel doesn't press the key behind it" {
  set_time_limit(120s)
  tab = open_screen(844, 390)
  change_mark(tab, "Soda Volcano", "Question", "0")
  for step in ["Menu", "Start a new sheet"] { tap(tab, step) }
  double_tap(tab, "Cancel")
  expect row(tab, "Soda Volcano") == "0 4 3 7 = 14"
}

fn key(label: Str) -> Text { css(".keypad .keys button", text: label) }

// Where a tap lands depends on the phone, so this presses the keypad wherever it's drawn.
test "however the keypad comes under her thumb, it takes no tap at once, and does a moment later" {
  set_time_limit(120s)
  ways: List<List<Text>> = [
    ["Mark Spaghetti Bridges"],
    ["Next: Solar Oven"],
    [css("#project-14")],
    [cell("Magnet Train", "Method")],
    [key("Blank"), key("9"), "Not now"],
    [key("Blank"), key("9"), "Too close to call", "Done"],
    ["Settle the flag on Ice-Melt Salts", "Keep the flag for now"],
    ["Rename or remove", "Save"],
    ["Rename or remove", "Cancel"],
    ["Rename or remove", "Withdraw"],
    ["Menu", "How it works", "Got it"],
    ["Menu", "Start a new sheet", "Cancel"],
    ["Menu", "Load the sample morning", "Cancel"],
  ]
  tab = open_phone()
  for steps in ways {
    for step in steps { tap(tab, step) }
    before = text_of(tab, ".keypad")
    for target in [key("3"), css(".keypad .main")] {
      tap_at_once(tab, target, within: css(".dock"))
    }

    expect (steps, text_of(tab, ".keypad")) == (steps, before)
    wait(400ms)
    tap_at_once(tab, key("3"), within: css(".dock"))
    expect text_of(tab, ".keypad") != before
    tap(tab, "Undo")
  }
}

test "a double tap on the last mark doesn't answer the question" {
  set_time_limit(120s)
  tab = open_phone()
  tab.set_reduced_motion(true)
  finish_bridges(tab, "7 7")
  tap_at_once(tab, css(".choice:first-child"), within: css("dialog"))
  expect tab.is_visible("Which was really stronger?")
}

test "even a slow double tap on her answer doesn't change her mind" {
  set_time_limit(120s)
  tab = open_phone()
  tab.set_reduced_motion(true)
  finish_bridges(tab, "7 7")
  prefer(tab, "Spaghetti Bridges")
  for expected in ["Spaghetti Bridges", "Moldy Bread Race"] {
    wait(300ms)
    tap_at_once(tab, "Pick this one", within: css("dialog"))
    expect text_of(tab, ".preferred strong") == expected
  }
}

test "a double click on a row's flag leaves its comparison open, and changes nothing" {
  set_time_limit(120s)
  tab = open_phone()
  start_own_sheet(tab, "Ants\nBees")
  mark(tab, "Ants", "7 7 7 7")
  mark(tab, "Bees", "7 7 6 6")
  prefer(tab, "Bees")
  tap(tab, "Keep the flag for now")
  before = saved_text(tab)
  double_tap(tab, "Settle the flag on Ants", gap: 100ms)
  wait(1s)
  expect text_of(tab, ".preferred strong") == "Bees"
  expect saved_text(tab) == before
}

test "however a panel opens, a double tap leaves it open, and a later tap beside it closes it" {
  set_time_limit(120s)
  ways: List<List<Text>> = [
    ["Menu", "How it works"],
    ["Settle the flag on Lemon Battery"],
    [css(".loose-ends button:first-child")],
    ["Mark Spaghetti Bridges", key("7"), key("7")],
    ["Rename or remove"],
    ["Close", "Compare Spaghetti Bridges"],
    [css("[role=tab]", text: "Drift"), css(".answers li:first-child button")],
    ["Start my own", "Erase the sheet"],
    ["Add projects"],
  ]
  (width, height) = each((390, 760), (844, 390))
  tab = open_screen(width, height)
  for steps in ways {
    for i, step in steps {
      if i < steps.size - 1 { tap(tab, step) } else { double_tap(tab, step, gap: 300ms) }
    }

    expect (steps, tab.count(css("dialog"))) == (steps, 1)
    tab.point_at(css("dialog"), 100.0, -4.0)
    tab.pointer_down()
    tab.pointer_up()
    expect (steps, tab.count(css("dialog"))) == (steps, 0)
  }
}

test "the second half of a double tap on the pencil doesn't withdraw the project" {
  set_time_limit(120s)
  tab = open_phone()
  tab.set_reduced_motion(true)
  for step in ["Mark Spaghetti Bridges", "Rename or remove"] { tap(tab, step) }
  tap_at_once(tab, "Withdraw", within: css("dialog"))
  expect row(tab, "Spaghetti Bridges") == "7 8 – – = –"
  wait(400ms)
  tap_at_once(tab, "Withdraw", within: css("dialog"))
  expect row(tab, "Spaghetti Bridges") == "7 8 – – = Out"
}
