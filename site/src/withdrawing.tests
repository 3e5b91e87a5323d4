// A withdrawn project keeps its marks, wins nothing, and leaves her nothing to do.
import test_tabs { BrowserTab, css }
import ./judge {
  bring_back, cell, change_mark, open_phone, row, sleep_through, tap, text_of, withdraw,
}

with test_tabs

fn saved(tab: BrowserTab) -> Text? { tab.stored(:unsent, "steady-scores") }

test "withdrawing one of the sample's projects is her work, and the banner stays" {
  tab = open_phone()
  withdraw(tab, "Worm Compost")
  expect tab.is_visible("11 of 13 finished") and row(tab, "Worm Compost") == "– – – – = Out"
  tap(tab, "Start my own")
  expect tab.is_visible("Erase the sheet")
  tap(tab, "Cancel")
  tab.reload()
  expect row(tab, "Worm Compost") == "– – – – = Out"
}

test "the button acts at once, saves no new name, and can be undone" {
  tab = open_phone()
  for step in [cell("Soda Volcano", "Method"), "Rename or remove"] { tap(tab, step) }
  tab.type("Name", "Cola Volcano")
  tap(tab, "Withdraw")
  expect tab.count(css("dialog")) == 0 and row(tab, "Soda Volcano") == "4 4 3 7 = Out"
  expect tab.is_visible("10 of 13 finished")
  bring_back(tab, "Soda Volcano")
  for (undone, total) in [("bringing back", "Out"), ("withdrawing", "18")] {
    tap(tab, "Undo")
    expect tab.is_visible("Undid {undone} Soda Volcano.")
    expect row(tab, "Soda Volcano") == "4 4 3 7 = {total}"
  }
}

test "bringing a project straight back leaves the saved sheet as it was" {
  name = each("Lemon Battery", "Spaghetti Bridges", "Worm Compost")
  tab = open_phone()
  change_mark(tab, "Solar Oven", "Question", "1")
  before = saved(tab)
  withdraw(tab, name)
  expect saved(tab) != before
  bring_back(tab, name)
  expect saved(tab) == before
}

test "a withdrawn project is never the next to mark, but takes marks and words" {
  tab = open_phone()
  withdraw(tab, "Spaghetti Bridges")
  withdraw(tab, "Worm Compost")
  tap(tab, "Mark Solar Oven")
  expect text_of(tab, ".keypad .main") == "Add another project"
  change_mark(tab, "Worm Compost", "Method", "4")
  tab.type("Words to remember it by", "no show")
  expect row(tab, "Worm Compost") == "– 4 – – = Out"
    and text_of(tab, "#project-14 small") == "no show"
  expect text_of(tab, ".keypad header p, .keypad .main") == "Out | Next: Solar Oven"
}

test "withdrawing a project that another tab already has doesn't bring it back" {
  tab = open_phone()
  change_mark(tab, "Solar Oven", "Question", "1")
  tap(tab, "Rename or remove")
  sleep_through(tab, `{"question":1},"is_withdrawn":false`, `{"question":2},"is_withdrawn":true`)
  tap(tab, "Withdraw")
  expect row(tab, "Solar Oven") == "2 – – – = Out"
}
