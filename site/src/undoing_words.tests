// One Undo never takes back words from two visits to the keypad.
import test_tabs { BrowserTab }
import ./judge { cell, mark, open_phone, row, start_own_sheet, tap }

with test_tabs

const field = "Words to remember it by"

fn visit(tab: BrowserTab, name: Str) { tap(tab, cell(name, "Question")) }

test "Undo gives back the words from her last visit, whether she added to them or deleted them" {
  tab = open_phone()
  start_own_sheet(tab, "Ants\nBees")
  mark(tab, "Ants", "7 7 7 7")
  tab.type(field, "six tanks")
  for slip in ["six tanksx", ""] {
    tap(tab, "Close")
    visit(tab, "Ants")
    tab.type(field, slip)
    tap(tab, "Undo")
    expect tab.value(field) == "six tanks"
  }

  tap(tab, "Undo")
  expect tab.value(field) == "" and row(tab, "Ants") == "7 7 7 7 = 28"
}
