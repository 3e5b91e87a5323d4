// The second half of a double tap lands on whatever the first has put under her thumb.
import test_tabs { BrowserTab, wait }
import ./judge { change_mark, open_phone, press_keys, row, tap }

with test_tabs

fn double_tap(tab: BrowserTab, target: Str) {
  wait(400ms)
  spot = tab.bounding_box(target)
  tab.point_at(target, spot.width / 2.0, spot.height / 2.0)
  for _ in 0..2 {
    tab.pointer_down()
    tab.pointer_up()
    wait(150ms)
  }
}

test "a double tap on Next doesn't send her marks to the project after the next" {
  set_time_limit(120s)
  tab = open_phone()
  tap(tab, "Mark Spaghetti Bridges")
  double_tap(tab, "Next: Solar Oven")
  press_keys(tab, "6")
  expect row(tab, "Solar Oven") == "6 – – – = –"
}

test "on a phone that's held sideways, a double tap on Cancel doesn't press the key behind it" {
  set_time_limit(120s)
  tab = open_phone()
  tab.resize(844, 390)
  change_mark(tab, "Soda Volcano", "Question", "0")
  for step in ["Menu", "Start a new sheet"] { tap(tab, step) }
  double_tap(tab, "Cancel")
  expect row(tab, "Soda Volcano") == "0 4 3 7 = 14"
}
