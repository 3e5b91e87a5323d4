// How many places win a prize, and the second looks that they call for.
import test_tabs { BrowserTab, css }
import ./judge { go_to, open_phone, sleep_through, tap, text_of, turn_to }

with test_tabs

fn winners(tab: BrowserTab) -> Text { text_of(tab, ".podium") }

fn sample_with_places(places: Str) -> BrowserTab {
  tab = open_phone()
  go_to(tab, "Ranking")
  tab.type("Prize places", places)
  tab
}

test "the highlighted places follow the number, which is saved and can be undone" {
  tab = sample_with_places("10")
  expect text_of(tab, "option") == "0 | 1 | 2 | 3 | 4 | 5 | 6 | 7 | 8 | 9 | 10"
  expect winners(tab) == "1 | 2 | 3 | 4 | 5 | 6 | 7 | 8 | 9 | 10"
  tab.type("Prize places", "2")
  tab.type("Prize places", "0")
  expect winners(tab) == ""
  tap(tab, "Undo")
  expect tab.is_visible("Undid the number of prize places.") and tab.value("Prize places") == "2"
  tab.reload()
  go_to(tab, "Ranking")
  expect winners(tab) == "1 | 2" and tab.value("Prize places") == "2"
}

test "a number that she set on the sample is her work, and a new sheet has three" {
  tab = sample_with_places("5")
  for step in ["Start my own", "Erase the sheet", "Cancel"] { tap(tab, step) }
  expect tab.value("Prize places") == "3"
}

test "a sample that an older page saved has three, and isn't taken for her work" {
  tab = sample_with_places("5")
  saved = tab.stored(:unsent, "steady-scores") else panic("the number was saved")
  (before, some(rest)) = saved.cut_text(`"kept_totals"`) else panic("totals were kept")
  (_, some(after)) = rest.cut_text(`"prize_places":5,`) else panic("the number follows them")
  tab.store(:unsent, "steady-scores", before + after)
  tab.reload()
  go_to(tab, "Ranking")
  expect winners(tab) == "1 | 2 | 3"
  tap(tab, "Start my own")
  expect text_of(tab, "dialog h2") == "Which projects are yours?"
}

test "setting the number keeps a mark that this tab slept through" {
  tab = sample_with_places("5")
  sleep_through(tab, `"Solar Oven","note":"","marks":{}`, `"Solar Oven","marks":{"method":2}`)
  tab.type("Prize places", "1")
  turn_to(tab, "Marks")
  expect judge.row(tab, "Solar Oven") == "– 2 – – = –"
}
