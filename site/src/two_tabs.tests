// What she does in one tab mustn't undo, or be mistaken for, what she did in another.
import test_tabs { BrowserTab, css, open_tab, wait }
import ./judge {
  cell, change_mark, finish_bridges, is_flagged, open_editor, press_keys, remove, row,
  start_own_sheet, tap, text_of,
}
import ./phone { open_phone, save_elsewhere, saved_text, sleep_through }

with test_tabs

test "two tabs that mark the same project keep each other's marks" {
  (one, other) = (open_phone(), open_tab("/"))
  tap(one, cell("Solar Oven", "Question"))
  tap(other, cell("Solar Oven", "Interview"))
  press_keys(one, "4")
  press_keys(other, "9")
  press_keys(one, "5")
  wait(1s)
  expect row(one, "Solar Oven") == "4 5 – 9 = –" and row(other, "Solar Oven") == "4 5 – 9 = –"
}

test "too close to call can't lower a flag that was raised while this tab slept" {
  tab = open_phone()
  finish_bridges(tab, "7 7")
  sleep_through(tab, `"answers":[`, `"answers":[[{"earlier":1,"later":12},"later"],`)
  tap(tab, "Too close to call")
  expect text_of(tab, ".verdict h2") == "Your marks disagree"
  tab.reload()
  expect is_flagged(tab, "Spaghetti Bridges")
}

// This tab still shows the untouched sample, in which another has given Solar Oven a mark.
fn sleep_on_the_sample() -> BrowserTab {
  tab = open_phone()
  change_mark(tab, "Solar Oven", "Question", "1")
  tap(tab, "Undo")
  sleep_through(tab, `"Solar Oven","note":"","marks":{}`, `"Solar Oven","marks":{"method":2}`)
  tab
}

test "work that this tab slept through is only erased once she has agreed" {
  tab = sleep_on_the_sample()
  for step in ["Menu", each("Start a new sheet", "Load the sample morning")] { tap(tab, step) }
  expect tab.is_visible("Erase the sheet")
  tap(tab, "Cancel")
  expect row(tab, "Solar Oven") == "– 2 – – = –"
}

test "a tab catches up when she comes back to it" {
  tab = sleep_on_the_sample()
  tab.hide()
  tab.show()
  expect row(tab, "Solar Oven") == "– 2 – – = –"
}

test "a comparison that a new sheet has closed doesn't come back about blank projects" {
  (one, other) = (open_phone(), open_tab("/"))
  tap(one, "Settle the flag on Lemon Battery")
  expect one.count(css("dialog")) == 1
  start_own_sheet(other, "A\nB\nC\nD\nE\nF\nG\nH\nI")
  wait(1s)
  expect one.is_visible("0 of 9 finished") and one.count(css("dialog")) == 0
  for _ in 0..2 { tap(other, "Undo") }
  wait(1s)
  expect one.is_visible("11 of 14 finished") and one.count(css("dialog")) == 0
}

test "a question closes if another tab removes one of its projects, and waits for a new rival" {
  (one, other) = (open_phone(), open_tab("/"))
  finish_bridges(one, "7 7")
  remove(other, "Moldy Bread Race")
  wait(1s)
  tap(one, "Close")
  tap(one, "Compare Spaghetti Bridges")
  expect text_of(one, ".choice strong") == "Lemon Battery | Spaghetti Bridges"
}

test "a project's editor and its question about removing it close when it goes" {
  (one, other) = (open_phone(), open_tab("/"))
  open_editor(one, "Moldy Bread Race", then: ["Remove…"])
  expect one.count(css("dialog")) == 2
  start_own_sheet(other, "Yeast\nKites")
  wait(1s)
  expect one.is_visible("0 of 2 finished") and one.count(css("dialog")) == 0
}

test "agreeing to remove a project doesn't remove another that has taken its place" {
  tab = open_phone()
  change_mark(tab, "Solar Oven", "Question", "1")
  open_editor(tab, "Solar Oven", then: ["Remove…"])
  sleep_through(tab, "Solar Oven", "Yeast")
  tap(tab, "Remove")
  expect row(tab, "Yeast") == "1 – – – = –"
}

test "a key that's meant for the sample doesn't change a mark on the sheet that replaced it" {
  (asleep, other) = (open_phone(), open_tab("/", browser: "unheard"))
  tap(asleep, cell("Moldy Bread Race", "Question"))
  start_own_sheet(other, "Yeast")
  press_keys(other, "9")
  save_elsewhere(asleep, saved_text(other), is_heard: false)
  press_keys(asleep, "2")
  expect row(asleep, "Yeast") == "9 – – – = –"
}

test "a project's editor closes when another tab loads the sample in its place" {
  (one, other) = (open_phone(), open_tab("/"))
  start_own_sheet(one, "Yeast")
  tap(one, "Rename or remove")
  for step in ["Menu", "Load the sample morning", "Erase the sheet"] { tap(other, step) }
  wait(1s)
  expect one.count(css("dialog")) == 0
}
