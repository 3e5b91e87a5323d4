// Her projects never join the made-up ones, and her work on the sample is only erased if she
// agrees.
import test_tabs { css }
import ./judge {
  change_mark, enter_names, is_flagged, mark, rename, row, start_own_sheet, tap, text_of,
}
import ./phone { open_phone, save_elsewhere, saved_text }

with test_tabs

fn decline() -> Text { css("dialog.confirm button", text: "Cancel") }

test "on a first visit, Add projects starts a sheet of her own" {
  tab = open_phone()
  tap(tab, "Add projects")
  enter_names(tab, "Ants\nBees")
  expect text_of(tab, ".grid strong") == "Ants | Bees"
}

test "Add projects asks before it erases a sample that she has changed" {
  tab = open_phone()
  change_mark(tab, "Soda Volcano", "Method", "9")
  tap(tab, "Close")
  before = text_of(tab, ".grid tr")
  for step in ["Add projects", decline()] { tap(tab, step) }
  expect text_of(tab, ".grid tr") == before and tab.count(css("dialog")) == 0
}

type Way = plus | keypad | other_tab | while_asleep

test "however she comes to add projects to the sample, she's asked, and then has only her own" {
  way = Way.all[each(0..Way.all.size)]
  tab = open_phone()
  for name in ["Spaghetti Bridges", "Solar Oven", "Worm Compost"] {
    mark(tab, name, "5 5 5 5")
    tap(tab, "Not now")
  }

  match way {
    :plus => for step in ["Close", "Add projects", "Erase the sheet"] { tap(tab, step) }
    :keypad => for step in ["Add another project", "Erase the sheet"] { tap(tab, step) }
    // The sample comes back while her form is open.
    :other_tab | :while_asleep => {
      sample = saved_text(tab)
      for step in ["Start my own", "Erase the sheet"] { tap(tab, step) }
      save_elsewhere(tab, sample, is_heard: way == :other_tab)
    }
  }

  enter_names(tab, "Ants\nBees")
  if way is :other_tab | :while_asleep {
    for step in [decline(), "Add 2 projects", "Erase the sheet"] { tap(tab, step) }
  }

  expect text_of(tab, ".grid strong") == "Ants | Bees"
}

test "once she renames one of its projects, it's no longer the sample, and she can add to it" {
  tab = open_phone()
  rename(tab, "Worm Compost", "Ants")
  expect not tab.is_visible("Start my own")
  tap(tab, "Undo")
  expect tab.is_visible("Start my own")
  rename(tab, "Worm Compost", "Ants")
  for step in ["Close", "Add projects"] { tap(tab, step) }
  expect text_of(tab, "dialog h2") == "Which projects are yours?"
  enter_names(tab, "Bees\nClay")
  expect tab.is_visible("11 of 16 finished")
  tap(tab, "Undo")
  expect tab.is_visible("Undid adding 2 projects.") and tab.is_visible("11 of 14 finished")
}

test "her work is only erased once she has agreed" {
  command = each("Start a new sheet", "Load the sample morning")
  tab = open_phone()
  change_mark(tab, "Solar Oven", "Question", "9")
  for (reply, is_kept) in [("Cancel", true), ("Erase the sheet", false)] {
    for step in ["Menu", command, reply] { tap(tab, step) }
    expect (row(tab, "Solar Oven") == "9 – – – = –") == is_kept
  }
}

test "an answer alone counts as her work, and the sample comes back whole once she agrees" {
  tab = open_phone()
  sample = text_of(tab, ".grid tr")
  for step in ["Settle the flag on Lemon Battery", "Pick this one", "Done"] { tap(tab, step) }
  for step in ["Menu", "Load the sample morning"] { tap(tab, step) }
  expect not is_flagged(tab, "Lemon Battery")
  tap(tab, "Erase the sheet")
  expect text_of(tab, ".grid tr") == sample
}

test "a sample that she has loaded over her own sheet isn't taken for her work" {
  tab = open_phone()
  start_own_sheet(tab, "Yeast")
  for step in ["Menu", "Load the sample morning", "Erase the sheet", "Start my own"] {
    tap(tab, step)
  }

  expect text_of(tab, "dialog h2") == "Which projects are yours?"
}
