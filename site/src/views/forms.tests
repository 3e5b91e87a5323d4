import test_tabs { css }
import ../judge { is_flagged, open_editor, press_keys, remove, row, start_own_sheet, tap, text_of }
import ../phone { open_phone }

with test_tabs

test "a pasted list becomes blank rows, and the first to be finished has no question" {
  tab = open_phone()
  start_own_sheet(tab, "  Yeast \n\n\u{a0}\nKites\n")
  expect text_of(tab, ".grid strong") == "Yeast | Kites"
  expect not tab.is_visible("Start my own")
  tap(tab, "Mark Yeast")
  press_keys(tab, "1 2 3 4")
  expect row(tab, "Yeast") == "1 2 3 4 = 10" and row(tab, "Kites") == "– – – – = –"
  expect tab.count(css("dialog")) == 0
}

test "an empty sheet says so, and stays empty after a reload" {
  tab = open_phone()
  for step in ["Start my own", "Cancel"] { tap(tab, step) }
  tab.reload()
  expect tab.is_visible("No projects yet") and tab.is_visible("A clean sheet")
}

test "a half-typed list outlasts its form, and a single new project opens the keypad" {
  tab = open_phone()
  tap(tab, "Add projects")
  expect tab.is_disabled("Add")
  tab.type("One name on each line", "Kites")
  tab.press("escape")
  tap(tab, "Add projects")
  tap(tab, "Add 1 project")
  expect text_of(tab, ".keypad h2") == "Kites"
  tap(tab, "Close")
  tap(tab, "Add projects")
  expect tab.value("One name on each line") == ""
}

test "a renamed project keeps its marks, words and flag, and can't lose its name" {
  tab = open_phone()
  open_editor(tab, "Lemon Battery")
  tab.type("Name", " ")
  expect tab.is_disabled("Save")
  tab.type("Name", "Lime Battery")
  tap(tab, "Save")
  expect row(tab, "Lime Battery") == "6 8 7 6 = 27" and is_flagged(tab, "Lime Battery")
  expect text_of(tab, "#project-4 small") == "lit the LED, dad hovered"
}

test "removing a project takes its flag off the other row" {
  tab = open_phone()
  remove(tab, "Lemon Battery")
  expect tab.is_visible("10 of 13 finished") and not is_flagged(tab, "Ice-Melt Salts")
}

test "the editor opens on the name, so Enter doesn't withdraw the project" {
  tab = open_phone()
  open_editor(tab, "Lemon Battery")
  expect tab.is_focused("Name")
  tab.press("enter")
  expect tab.count(css("dialog")) == 0 and row(tab, "Lemon Battery") == "6 8 7 6 = 27"
}
