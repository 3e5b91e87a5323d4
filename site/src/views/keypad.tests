import test_tabs { BrowserTab, css, wait }
import ../judge { cell, change_mark, press_keys, row, tap, text_of }
import ../phone { open_phone }

with test_tabs

fn pointed_at(tab: BrowserTab) -> Text {
  text_of(tab, ".keypad h2, .criteria [aria-pressed=true] small")
}

test "the keypad starts at the first blank, and moves on to the next" {
  tab = open_phone()
  tap(tab, "Mark Spaghetti Bridges")
  expect pointed_at(tab) == "Spaghetti Bridges | Analysis"
  press_keys(tab, "0")
  expect pointed_at(tab) == "Spaghetti Bridges | Interview"
  expect row(tab, "Spaghetti Bridges") == "7 8 0 – = –"
  expect text_of(tab, ".keypad header p") == "1 mark to go"
}

test "marks can be given in any order, and last through a reload" {
  tab = open_phone()
  tap(tab, cell("Solar Oven", "Analysis"))
  press_keys(tab, "3 10 1")
  expect pointed_at(tab) == "Solar Oven | Method"
  tab.reload()
  expect row(tab, "Solar Oven") == "1 – 3 10 = –"
}

test "a correction stays on its criterion" {
  tab = open_phone()
  change_mark(tab, "Spaghetti Bridges", "Question", "5")
  expect pointed_at(tab) == "Spaghetti Bridges | Question"
}

test "a zero counts toward the total, and a blank takes the total away" {
  tab = open_phone()
  change_mark(tab, "Soda Volcano", "Method", "0")
  expect row(tab, "Soda Volcano") == "4 0 3 7 = 14"
  expect text_of(tab, ".keypad header p") == "14 of 40"
  expect text_of(tab, ".criteria strong") == "4 | 0 | 3 | 7"
  expect text_of(tab, ".keys [aria-pressed=true]") == "0"
  press_keys(tab, "Blank")
  expect row(tab, "Soda Volcano") == "4 – 3 7 = –"
}

test "Next goes down the unfinished projects, and comes round to one that she skipped" {
  tab = open_phone()
  for step in ["Mark Spaghetti Bridges", "Next: Solar Oven", "Next: Worm Compost"] {
    tap(tab, step)
  }

  tap(tab, "Next: Spaghetti Bridges")
  expect pointed_at(tab) == "Spaghetti Bridges | Analysis"
  tab.press("escape")
  expect tab.count(css(".keypad")) == 0
}

test "her words are saved as she types, and stay with their own project" {
  tab = open_phone()
  tap(tab, cell("Solar Oven", "Question"))
  tab.type("Words to remember it by", "melted a crayon")
  tap(tab, "Next: Worm Compost")
  expect tab.value("Words to remember it by") == ""
  tab.reload()
  expect text_of(tab, "#project-13 small") == "melted a crayon"
}

test "a key only gives its mark when it's pressed, and not as the pointer or the focus passes" {
  tab = open_phone()
  tab.press_in(cell("Soda Volcano", "Interview"), "enter")
  wait(400ms)
  for mark in 0..=10 {
    key = css(".keys button", text: "{mark}")
    tab.hover(key)
    tab.press("tab")
    expect tab.is_focused(key) and row(tab, "Soda Volcano") == "4 4 3 7 = 18"
  }

  tab.press(each("enter", "space"))
  expect row(tab, "Soda Volcano") == "4 4 3 10 = 21"
}
