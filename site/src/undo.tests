// What Undo takes back, and what it must leave alone.
import random
import test_tabs { BrowserTab, css, open_tab, wait }
import ./judge {
  cell, change_mark, finish_bridges, flagged_rows, go_to, is_flagged, loose_ends, mark,
  mark_and_prefer, prefer, press_keys, remove, rename, row, start_own_sheet, tap, text_of,
}
import ./phone { open_phone, sleep_through }

with test_tabs

const words_field = "Words to remember it by"

test "Undo takes back one mark at a time, and says which" {
  tab = open_phone()
  expect tab.is_disabled("Undo")
  change_mark(tab, "Soda Volcano", "Method", "9 9 1")
  tap(tab, "Undo")
  expect row(tab, "Soda Volcano") == "4 9 3 7 = 23"
  expect tab.is_visible("Undid the Method mark for Soda Volcano.")
  tap(tab, "Undo")
  expect row(tab, "Soda Volcano") == "4 4 3 7 = 18" and tab.is_disabled("Undo")
}

test "after undoing a slip, her next key gives that same mark" {
  tab = open_phone()
  change_mark(tab, "Solar Oven", "Question", "6")
  tap(tab, "Undo")
  press_keys(tab, "7")
  expect row(tab, "Solar Oven") == "7 – – – = –"
}

test "undoing an answer takes down its flag, and the question waits again" {
  tab = open_phone()
  finish_bridges(tab, "7 8")
  prefer(tab, "Spaghetti Bridges")
  for step in ["Keep the flag for now", "Close", "Undo"] { tap(tab, step) }
  expect not is_flagged(tab, "Spaghetti Bridges") and tab.is_visible("Compare Spaghetti Bridges")
}

test "Undo takes back a removal, a new name and an answer in turn, and says which" {
  tab = open_phone()
  start_own_sheet(tab, "Ants\nBees")
  mark(tab, "Ants", "7 7 7 7")
  mark_and_prefer(tab, "Bees", "7 7 6 6", "Bees")
  rename(tab, "Ants", "Asps")
  remove(tab, "Bees")
  tap(tab, "Undo")
  expect tab.is_visible("Undid removing Bees.") and flagged_rows(tab) == "Asps | Bees"
  go_to(tab, "Drift")
  expect text_of(tab, ".answers span, .answers small") == "Bees over Asps | harder | was 26 to 28"
  go_to(tab, "Marks")
  for undone in ["renaming Ants", "your answer about Bees"] {
    tap(tab, "Undo")
    expect tab.is_visible("Undid {undone}.")
  }

  expect tab.count(css(".flag")) == 0 and loose_ends(tab) == "Compare Bees"
}

test "Undo goes back 200 steps, and no further" {
  set_time_limit(120s)
  tab = open_phone()
  start_own_sheet(tab, "Yeast")
  press_keys(tab, "0 0 0 0")
  for step in 1..=205 { press_keys(tab, "{step % 11}") }
  for step in reverse 5..205 {
    tap(tab, "Undo")
    expect row(tab, "Yeast") == "0 0 0 {step % 11} = {step % 11}"
  }

  expect tab.is_disabled("Undo")
}

test "what she undid stays undone after a reload, and Undo starts afresh" {
  tab = open_phone()
  change_mark(tab, "Solar Oven", "Question", "1 2")
  tap(tab, "Undo")
  tab.reload()
  expect row(tab, "Solar Oven") == "1 – – – = –" and tab.is_disabled("Undo")
}

test "Undo brings back a sheet that she erased, with its marks and flags" {
  tab = open_phone()
  change_mark(tab, "Solar Oven", "Question", "9")
  before = text_of(tab, ".grid tr")
  for step in ["Menu", "Start a new sheet", "Erase the sheet", "Cancel"] { tap(tab, step) }
  expect tab.is_visible("No projects yet")
  tap(tab, "Undo")
  expect text_of(tab, ".grid tr") == before
}

test "undoing the sample doesn't turn its keypad on one of her own projects" {
  tab = open_phone()
  start_own_sheet(tab, "Yeast")
  for step in ["Menu", "Load the sample morning", "Erase the sheet"] { tap(tab, step) }
  tap(tab, cell("Moldy Bread Race", "Question"))
  tap(tab, "Undo")
  expect text_of(tab, ".grid strong") == "Yeast" and text_of(tab, ".keypad h2") == ""
}

test "a run of typing is undone as one step, which leaves the mark before it" {
  tab = open_phone()
  tap(tab, cell("Solar Oven", "Question"))
  press_keys(tab, "6")
  for words in ["", "foil", "foil box"] { tab.type(words_field, words) }
  tap(tab, "Undo")
  expect text_of(tab, "#project-13") == "Solar Oven" and tab.value(words_field) == ""
  expect row(tab, "Solar Oven") == "6 – – – = –"
}

test "undoing her words leaves a mark that she gave between two runs of typing" {
  tab = open_phone()
  tap(tab, cell("Solar Oven", "Question"))
  tab.type(words_field, "foil")
  press_keys(tab, "6")
  tab.type(words_field, "foil box")
  tap(tab, "Undo")
  expect text_of(tab, "#project-13 small") == "foil" and row(tab, "Solar Oven") == "6 – – – = –"
}

test "typing about another project, or after an Undo, is a step of its own" {
  tab = open_phone()
  tap(tab, cell("Solar Oven", "Question"))
  tab.type(words_field, "foil")
  tap(tab, "Next: Worm Compost")
  for words in ["smelly", "wriggly"] {
    tab.type(words_field, words)
    tap(tab, "Undo")
    expect text_of(tab, "#project-13, #project-14") == "Solar Oven foil | Worm Compost"
  }
}

test "Undo gives back the words from her last visit, whether she added to them or deleted them" {
  tab = open_phone()
  start_own_sheet(tab, "Ants\nBees")
  mark(tab, "Ants", "7 7 7 7")
  tab.type(words_field, "six tanks")
  for slip in ["six tanksx", ""] {
    tap(tab, "Close")
    tap(tab, cell("Ants", "Question"))
    tab.type(words_field, slip)
    tap(tab, "Undo")
    expect tab.value(words_field) == "six tanks"
  }

  tap(tab, "Undo")
  expect tab.value(words_field) == "" and row(tab, "Ants") == "7 7 7 7 = 28"
}

type Move = tap_cell | tap_name | next | close | escape | undo

test "however she comes and goes, Undo gives back the words as they were when that run began" {
  set_time_limit(120s)
  var rng = random.new(u64(each(1..=4)))
  names = ["Ants", "Bees"]
  tab = open_phone()
  start_own_sheet(tab, names.join("\n"))
  tab.reload()  // This leaves nothing to undo.
  var words: List<Text> = ["", ""], history = List<List<Text>>()
  var open_on: Int? = none, is_in_a_run = false
  for step in 0..80 {
    (was_on, chosen) = (open_on, rng.below(2))
    match (Move.all[rng.below(Move.all.size)], was_on) {
      (:undo, _) => if history.pop() is some(before) {
        tap(tab, "Undo")
        (words, is_in_a_run) = (before, false)
      }
      (:next, some(at)) => {
        tap(tab, "Next: {names[1 - at]}")
        open_on = 1 - at
      }
      (:close, some(_)) => {
        tap(tab, "Close")
        open_on = none
      }
      (:escape, some(_)) => {
        tab.press_in(words_field, "escape")
        open_on = none
      }
      (:tap_name, _) => {
        tap(tab, css(".project strong", text: names[chosen]))
        open_on = chosen
      }
      else => {
        tap(tab, cell(names[chosen], "Method"))
        open_on = chosen
      }
    }

    if open_on != was_on { is_in_a_run = false }
    if open_on is some(at) and rng.below(2) == 0 {
      if not is_in_a_run { history.push(words) }
      (words[at], is_in_a_run) = ("word {step}", true)
      tab.type(words_field, words[at])
    }

    expect tab.texts(css(".project")) == [0, 1].map(at => Text("{names[at]} {words[at]}".trim()))
    expect tab.is_disabled("Undo") == history.is_empty()
  }
}

test "Undo can't erase a mark from another tab" {
  (one, other) = (open_phone(), open_tab("/"))
  change_mark(one, "Solar Oven", "Question", "4")
  change_mark(other, "Worm Compost", "Question", "9")
  wait(1s)
  expect one.is_disabled("Undo")
}

// Another tab gives a 2 for method to the project that has only a 1 for question.
fn sleep_through_a_mark(tab: BrowserTab) {
  sleep_through(tab, `{"question":1}`, `{"question":1,"method":2}`)
}

test "Undo can't erase a change that this tab slept through" {
  tab = open_phone()
  change_mark(tab, "Solar Oven", "Question", "1")
  sleep_through_a_mark(tab)
  tap(tab, "Undo")
  expect row(tab, "Solar Oven") == "1 2 – – = –"
}

test "Undo can't erase a change that came in the middle of her typing, or before her next mark" {
  is_typing = each(true, false)
  tab = open_phone()
  change_mark(tab, "Solar Oven", "Question", "1")
  tab.type(words_field, "foil")
  sleep_through_a_mark(tab)
  if is_typing {
    tab.type(words_field, "foil box")
  } else {
    change_mark(tab, "Worm Compost", "Question", "9")
  }

  while tab.is_enabled("Undo") { tap(tab, "Undo") }
  expect row(tab, "Solar Oven") == "1 2 – – = –"
}
