// What she finds when the page opens again, whichever version of it did the saving.
import test_tabs { css }
import ./judge { go_to, loose_ends, mark, read_drift, row, tap, text_of, warning }
import ./older_sheets
import ./phone { open_phone, reload_with, saved_text }

with test_tabs

test "a half-typed list of projects outlasts its tab, until she adds it" {
  first = open_phone()
  tap(first, "Start my own")
  first.type("One name on each line", "Yeast\nKites")
  first.close()
  tab = open_phone()
  for step in ["Add projects", "Add 2 projects"] { tap(tab, step) }
  tab.reload()
  expect text_of(tab, ".grid strong") == "Yeast | Kites"
  tap(tab, "Add projects")
  expect tab.value("One name on each line") == ""
}

test "a saved sheet that can't be read is reported, and her next mark sets its text aside" {
  unreadable = `{"projects":7}`
  tab = open_phone()
  reload_with(tab, unreadable)
  expect warning(tab) == "The sheet that was saved here couldn’t be read."
  expect tab.is_visible("Start my own") and tab.is_visible("11 of 14 finished")
  mark(tab, "Worm Compost", "5")
  expect tab.count(css("dialog")) == 0 and warning(tab) == ""
  tab.reload()
  expect row(tab, "Worm Compost") == "5 – – – = –" and warning(tab) == ""
  expect tab.stored_keys(:unsent).any(key => tab.stored(:unsent, key) == unreadable)
}

test "an older sheet opens with its marks and answers, and its wiped project has no turn" {
  tab = open_phone()
  reload_with(tab, older_sheets.wiped_with_its_turn)
  expect row(tab, "Bees") == "6 6 6 6 = 24"
  expect loose_ends(tab) == "Settle Ants"
  mark(tab, "Ants", "5 5 5 5")
  expect text_of(tab, "#project-1") == "Ants tiny farm"
  expect read_drift(tab) == "Leaning a little harder | 1 harder | 0 steady | 0 softer"
  expect text_of(tab, ".answers span") == "Ants over Bees"
}

test "a sample from before kept totals has three prize places, and isn't taken for her work" {
  tab = open_phone()
  go_to(tab, "Ranking")
  tab.type("Prize places", "5")
  saved = saved_text(tab) else panic("the number was saved")
  (before, some(rest)) = saved.cut_text(`"kept_totals"`) else panic("totals were kept")
  (_, some(after)) = rest.cut_text(`"prize_places":5,`) else panic("the number follows them")
  reload_with(tab, before + after)
  go_to(tab, "Ranking")
  expect text_of(tab, ".podium") == "1 | 2 | 3"
  tap(tab, "Start my own")
  expect text_of(tab, "dialog h2") == "Which projects are yours?"
}
