// What she does in one tab mustn't undo, or be mistaken for, what she did in another.
import test_tabs { css, open_tab, wait }
import ./judge {
  cell, change_mark, finish_bridges, is_flagged, open_phone, row, sleep_through, start_own_sheet,
  tap, text_of,
}

with test_tabs

test "too close to call can't lower a flag that was raised while this tab slept" {
  tab = open_phone()
  finish_bridges(tab, "7 7")
  sleep_through(tab, `"answers":[`, `"answers":[[{"earlier":1,"later":12},"later"],`)
  tap(tab, "Too close to call")
  expect text_of(tab, ".verdict h2") == "Your marks disagree"
  tab.reload()
  expect is_flagged(tab, "Spaghetti Bridges")
}
