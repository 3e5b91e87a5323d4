// The phone has no room for a change, and another tab may change the sheet before it has.
import random
import test_tabs { BrowserTab, css, open_tab, wait }
import ./judge {
  add_projects, cell, change_mark, go_to, mark, mark_and_prefer, press_keys, remove, rename, row,
  start_own_sheet, tap, tap_at_once, text_of, warning, withdraw,
}
import ./phone { open_phone, open_small_phone, save_elsewhere, sleep_through }

with test_tabs

const no_room =
  "Your changes couldn’t be saved on this device. Keep this page open until you’ve handed in."

const other_tab = "Another tab has changed the sheet, so this one isn’t saved. Keeping it erases the other’s changes."

const still_no_room =
  "This sheet couldn’t be saved on this device in place of another tab’s. Make room, and try again."

test "if the phone can't save, her marks stay on the screen and go with the next save" {
  tab = open_phone()
  change_mark(tab, "Solar Oven", "Question", "1")
  tab.set_storage_full(true)
  press_keys(tab, "2 3")
  tab.hide()
  tab.show()
  expect row(tab, "Solar Oven") == "1 2 3 – = –"
  expect warning(tab) == no_room
  tab.set_storage_full(false)
  press_keys(tab, "4")
  tab.reload()
  expect row(tab, "Solar Oven") == "1 2 3 4 = 10"
}

test "she's still told that the phone can't save when she gives another mark" {
  tab = open_phone()
  tab.set_storage_full(true)
  change_mark(tab, "Solar Oven", "Question", "1")
  press_keys(tab, "2")
  expect warning(tab) == no_room
}

type Change =
  | mark
  | words
  | rename
  | withdraw
  | answer
  | prize_places
  | add
  | remove
  | replace
  | undo

fn make(tab: BrowserTab, change: Change) {
  tap(tab, cell("Soda Volcano", "Question"))
  match change {
    :mark => change_mark(tab, "Soda Volcano", "Question", "9")
    :words => tab.type("Words to remember it by", "fizzy")
    :rename => rename(tab, "Soda Volcano", "Cola Volcano")
    :withdraw => withdraw(tab, "Soda Volcano")
    :answer => for step in ["Settle the flag on Lemon Battery", "Pick this one", "Done"] {
      tap(tab, step)
    }
    :prize_places => {
      go_to(tab, "Ranking")
      tab.type("Prize places", "5")
      go_to(tab, "Marks")
    }
    :add => add_projects(tab, "Kites")
    :remove => remove(tab, "Soda Volcano")
    :replace => for step in ["Menu", "Load the sample morning", "Erase the sheet"] {
      tap(tab, step)
    }
    :undo => tap(tab, "Undo")
  }
}

// The grid, and the prize winners' places too if the change was to those.
fn shown(tab: BrowserTab, change: Change) -> Text {
  if change != :prize_places { return text_of(tab, ".grid") }
  go_to(tab, "Ranking")
  winners = text_of(tab, ".podium")
  go_to(tab, "Marks")
  text_of(tab, ".grid") + winners
}

test "she's warned for just as long as the saved sheet isn't the one that she sees" {
  (tab, other) = (open_phone(), open_tab("/"))
  change_mark(tab, "Magnet Train", "Question", "1")

  // With a project gone it's no longer the sample, so adding to it doesn't also replace it.
  remove(tab, "Solar Oven")
  tab.set_storage_full(true)
  change = Change.all[each(0..Change.all.size)]
  make(tab, change)
  wait(1h)
  expect shown(other, change) != shown(tab, change) and warning(tab) == no_room

  tab.set_storage_full(false)
  change_mark(tab, "Magnet Train", "Method", "2")
  wait(1s)
  expect shown(other, change) == shown(tab, change) and warning(tab) == ""
}

// Bees' marks and her answer aren't saved, though there's room again.
fn fail_to_save(tab: BrowserTab) {
  start_own_sheet(tab, "Ants\nBees\nClay")
  mark(tab, "Ants", "7 7 7 7")
  tab.set_storage_full(true)
  mark_and_prefer(tab, "Bees", "6 6 6 6", "Ants")
  tab.set_storage_full(false)
  expect warning(tab) == no_room
}

fn visit_another_tab(tab: BrowserTab, steps: fn(BrowserTab)) {
  tab.hide()
  other = open_tab("/")
  steps(other)
  other.close()
  tab.show()
}

fn give_ants_an_8(tab: BrowserTab) { change_mark(tab, "Ants", "Question", "8") }

test "she can keep the sheet that she sees, and saving then goes on" {
  tab = open_phone()
  fail_to_save(tab)
  visit_another_tab(tab, give_ants_an_8)
  expect warning(tab) == other_tab and tab.is_visible("Keep this one")
  mark_and_prefer(tab, "Clay", "5 5 5 5", "Bees")
  tap(tab, "Keep this one")
  expect warning(tab) == ""
  change_mark(tab, "Clay", "Method", "4")
  tab.reload()
  expect text_of(tab, ".grid .total") == "28 | 24 | 19"
  go_to(tab, "Drift")
  expect text_of(tab, ".answers span") == "Bees over Clay | Ants over Bees"
}

test "the other tab takes in the sheet that she keeps, and only her own tab can undo it" {
  tab = open_phone()
  start_own_sheet(tab, "Ants\nBees")
  mark(tab, "Ants", "7 7 7 7")
  tab.set_storage_full(true)
  mark(tab, "Bees", "6 5")
  tab.set_storage_full(false)
  other = open_phone()
  give_ants_an_8(other)
  tap(tab, "Keep this one")
  wait(1s)
  expect row(other, "Ants") == "7 7 7 7 = 28" and row(other, "Bees") == "6 5 – – = –"
  expect other.is_disabled("Undo")
  tap(tab, "Undo")
  expect tab.is_visible("Undid the Method mark for Bees.")
  tab.reload()
  expect row(tab, "Ants") == "7 7 7 7 = 28" and row(tab, "Bees") == "6 – – – = –"
}

test "until she keeps her sheet, a reload opens the other tab's sheet" {
  tab = open_phone()
  fail_to_save(tab)
  visit_another_tab(tab, give_ants_an_8)
  mark_and_prefer(tab, "Clay", "5 5 5 5", "Bees")
  tab.reload()
  expect row(tab, "Ants") == "8 7 7 7 = 29" and warning(tab) == ""
  for name in ["Bees", "Clay"] { expect row(tab, name) == "– – – – = –" }
}

test "if the other tab changes nothing, she isn't asked, and her next mark saves everything" {
  tab = open_phone()
  fail_to_save(tab)
  visit_another_tab(tab, _ => wait(1s))
  expect warning(tab) == no_room and not tab.is_visible("Keep this one")
  mark(tab, "Clay", "5")
  expect warning(tab) == ""
  tab.reload()
  expect text_of(tab, ".grid .total") == "28 | 24 | –" and row(tab, "Clay") == "5 – – – = –"
}

fn lose_track() -> BrowserTab {
  tab = open_phone()
  fail_to_save(tab)
  visit_another_tab(tab, give_ants_an_8)
  tab
}

test "if there's still no room, a warning stays until she taps again or makes a change" {
  tab = lose_track()
  tab.set_storage_full(true)
  tap(tab, "Keep this one")
  expect warning(tab) == still_no_room
  tab.set_storage_full(false)
  if each(true, false) { tap(tab, "Keep this one") } else { mark(tab, "Clay", "5") }
  expect warning(tab) == ""
  tab.reload()
  expect text_of(tab, ".grid .total") == "28 | 24 | –"
}

test "a tap that found no room doesn't cover what another tab saves after it" {
  tab = lose_track()
  tab.set_storage_full(true)
  tap(tab, "Keep this one")
  tab.set_storage_full(false)
  visit_another_tab(tab, other => mark(other, "Ants", "9"))
  mark(tab, "Clay", "5")
  expect warning(tab) == other_tab
  tab.reload()
  expect row(tab, "Ants") == "9 7 7 7 = 30"
}

test "a tab that slept through the change asks when she comes back, or at her next mark" {
  tab = open_phone()
  fail_to_save(tab)
  sleep_through(tab, `"question":7`, `"question":8`)
  if each(true, false) { visit_another_tab(tab, _ => wait(1s)) } else { mark(tab, "Clay", "5") }
  expect warning(tab) == other_tab
}

test "she can keep her sheet if the saved one has gone, or can't be read" {
  tab = open_phone()
  fail_to_save(tab)
  save_elsewhere(tab, each(none, some("[")))
  tap(tab, "Keep this one")
  tab.reload()
  expect text_of(tab, ".grid .total") == "28 | 24 | –" and warning(tab) == ""
}

test "a tab with nothing left to save catches up, and Undo can't erase what it takes in" {
  tab = open_phone()
  start_own_sheet(tab, "Ants\nBees")
  mark(tab, "Bees", "6")
  tab.set_storage_full(true)
  mark(tab, "Bees", "5")
  tab.set_storage_full(false)
  visit_another_tab(tab, give_ants_an_8)
  if each(true, false) { mark(tab, "Bees", "6") } else { tap(tab, "Undo") }
  expect row(tab, "Ants") == "8 – – – = –" and row(tab, "Bees") == "6 – – – = –"
  expect warning(tab) == "" and tab.is_disabled("Undo")
}

test "a project that she adds later doesn't get the id of one on the sheet that she replaced" {
  tab = open_phone()
  fail_to_save(tab)
  other = open_phone()
  add_projects(other, "Dams")
  tap(tab, "Keep this one")
  add_projects(tab, "Eggs")
  wait(1s)
  expect text_of(other, ".grid strong, .keypad h2") == "Ants | Bees | Clay | Eggs"
}

test "however Keep this one comes under her thumb, it takes no tap at once, and does a moment later" {
  set_time_limit(120s)
  tab = open_small_phone()
  fail_to_save(tab)
  sleep_through(tab, `"question":7`, `"question":8`)
  mark(tab, "Clay", "5")
  for way in ["appearing", "coming back", "closing a panel"] {
    if way == "coming back" { visit_another_tab(tab, _ => wait(1s)) }
    if way == "closing a panel" {
      for step in ["Menu", "How it works", "Got it"] { tap(tab, step) }
    }

    tap_at_once(tab, "Keep this one", within: css(".app"))
    expect (way, warning(tab)) == (way, other_tab)
    wait(400ms)
  }

  expect not tab.overflows_horizontally(css("html"))
  tap_at_once(tab, "Keep this one", within: css(".app"))
  expect warning(tab) == ""
}

type Move = fill_the_phone | make_room | mark | undo | keep | save | reload

// Each of two tabs marks its own project, and a third shows what's saved.
test "whatever two tabs do, she can save what she sees, and only her tap overwrites the other" {
  set_time_limit(120s)
  var rng = random.new(u64(each(1..=8)))
  first = open_phone()
  start_own_sheet(first, "Ants\nBees")
  first.reload()  // This leaves nothing to undo.
  (tabs, names, saved) = ([first, open_phone()], ["Ants", "Bees"], open_phone())

  // Whether she has tapped "Keep this one" in each tab since the sheet was last saved.
  var has_chosen = [false, false]
  for _ in 0..60 {
    at = rng.below(2)
    (tab, ours, theirs) = (tabs[at], names[at], names[1 - at])
    (before, their_marks) = (text_of(saved, ".grid"), row(saved, theirs))

    // Half of the moves are marks, and with only two to give she often returns to an earlier one.
    move = if rng.below(2) == 0 { Move.mark } else { Move.all[rng.below(Move.all.size)] }
    match move {
      :fill_the_phone => tab.set_storage_full(true)
      :make_room => tab.set_storage_full(false)
      :mark => mark(tab, ours, "{rng.below(2)}")
      :undo => if tab.is_enabled("Undo") { tap(tab, "Undo") }
      :keep => if tab.is_visible("Keep this one") {
        tap(tab, "Keep this one")
        has_chosen[at] = true
      }
      :save => {
        tab.set_storage_full(false)
        mark(tab, ours, "2")
        seen = text_of(tab, ".grid")
        if tab.is_visible("Keep this one") {
          tap(tab, "Keep this one")
          has_chosen[at] = true
        }

        wait(1s)
        expect text_of(saved, ".grid") == seen and warning(tab) == ""
      }
      :reload => tab.reload()
    }

    wait(1s)
    expect has_chosen[at] or row(saved, theirs) == their_marks
    if text_of(saved, ".grid") != before { has_chosen = [false, false] }
    for each_tab in tabs {
      expect warning(each_tab) != "" or text_of(each_tab, ".grid") == text_of(saved, ".grid")
    }
  }
}
