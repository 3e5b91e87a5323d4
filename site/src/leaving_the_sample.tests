// Her projects never join the made-up ones.
import test_tabs { BrowserTab, css, open_tab }
import ./judge { change_mark, mark, open_phone, start_own_sheet, tap, text_of }

with test_tabs

fn add_two(tab: BrowserTab) {
  tab.type("One name on each line", "Ants\nBees")
  tap(tab, "Add 2 projects")
}

test "on a first visit, Add projects starts a sheet of her own" {
  tab = open_phone()
  tap(tab, "Add projects")
  add_two(tab)
  expect text_of(tab, ".grid strong") == "Ants | Bees"
}

test "Add projects asks before it erases a sample that she has changed" {
  tab = open_phone()
  change_mark(tab, "Soda Volcano", "Method", "9")
  tap(tab, "Close")
  before = text_of(tab, ".grid tr")
  for step in ["Add projects", css("dialog.confirm button", text: "Cancel")] { tap(tab, step) }
  expect text_of(tab, ".grid tr") == before and tab.count(css("dialog")) == 0
}
