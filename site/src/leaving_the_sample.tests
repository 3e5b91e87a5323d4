// Her projects never join the made-up ones.
import test_tabs { css }
import ./judge { change_mark, enter_names, mark, tap, text_of }
import ./phone { open_phone, save_elsewhere, saved_text }

with test_tabs

fn decline() -> Text { css("dialog.confirm button", text: "Cancel") }

test "on a first visit, Add projects starts a sheet of her own" {
  tab = open_phone()
  tap(tab, "Add projects")
  enter_names(tab, "Ants\nBees")
  expect text_of(tab, ".grid strong") == "Ants | Bees"
}

test "Add projects asks before it erases a sample that she has changed" {
  tab = open_phone()
  change_mark(tab, "Soda Volcano", "Method", "9")
  tap(tab, "Close")
  before = text_of(tab, ".grid tr")
  for step in ["Add projects", decline()] { tap(tab, step) }
  expect text_of(tab, ".grid tr") == before and tab.count(css("dialog")) == 0
}

type Way = plus | keypad | other_tab | while_asleep

test "however she comes to add projects to the sample, she's asked, and then has only her own" {
  way = Way.all[each(0..Way.all.size)]
  tab = open_phone()
  for name in ["Spaghetti Bridges", "Solar Oven", "Worm Compost"] {
    mark(tab, name, "5 5 5 5")
    tap(tab, "Not now")
  }

  match way {
    :plus => for step in ["Close", "Add projects", "Erase the sheet"] { tap(tab, step) }
    :keypad => for step in ["Add another project", "Erase the sheet"] { tap(tab, step) }
    // The sample comes back while her form is open.
    :other_tab | :while_asleep => {
      sample = saved_text(tab)
      for step in ["Start my own", "Erase the sheet"] { tap(tab, step) }
      save_elsewhere(tab, sample, is_heard: way == :other_tab)
    }
  }

  enter_names(tab, "Ants\nBees")
  if way is :other_tab | :while_asleep {
    for step in [decline(), "Add 2 projects", "Erase the sheet"] { tap(tab, step) }
  }

  expect text_of(tab, ".grid strong") == "Ants | Bees"
}
