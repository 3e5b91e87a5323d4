// Nothing that she makes on the page may be lost without her knowing.
import test_tabs { BrowserTab, open_tab, wait }
import ./judge { add_projects, cell, change_mark, go_to, remove, rename, tap, text_of, withdraw }
import ./phone { open_phone }

with test_tabs

type Change =
  | mark
  | words
  | rename
  | withdraw
  | answer
  | prize_places
  | add
  | remove
  | replace
  | undo

fn make(tab: BrowserTab, change: Change) {
  tap(tab, cell("Soda Volcano", "Question"))
  match change {
    :mark => change_mark(tab, "Soda Volcano", "Question", "9")
    :words => tab.type("Words to remember it by", "fizzy")
    :rename => rename(tab, "Soda Volcano", "Cola Volcano")
    :withdraw => withdraw(tab, "Soda Volcano")
    :answer => for step in ["Settle the flag on Lemon Battery", "Pick this one", "Done"] {
      tap(tab, step)
    }
    :prize_places => {
      go_to(tab, "Ranking")
      tab.type("Prize places", "5")
      go_to(tab, "Marks")
    }
    :add => add_projects(tab, "Kites")
    :remove => remove(tab, "Soda Volcano")
    :replace => for step in ["Menu", "Load the sample morning", "Erase the sheet"] {
      tap(tab, step)
    }
    :undo => tap(tab, "Undo")
  }
}

// The grid, and the prize winners' places too if the change was to those.
fn shown(tab: BrowserTab, change: Change) -> Text {
  if change != :prize_places { return text_of(tab, ".grid") }
  go_to(tab, "Ranking")
  winners = text_of(tab, ".podium")
  go_to(tab, "Marks")
  text_of(tab, ".grid") + winners
}

fn is_warned(tab: BrowserTab) -> Bool {
  if tab.is_visible("Dismiss") { tap(tab, "Dismiss") }
  tab.screen().contains("be saved on this device.")
}

test "she's warned for just as long as the saved sheet isn't the one that she sees" {
  (tab, other) = (open_phone(), open_tab("/"))
  change_mark(tab, "Magnet Train", "Question", "1")

  // With a project gone it's no longer the sample, so adding to it doesn't also replace it.
  remove(tab, "Solar Oven")
  tab.set_storage_full(true)
  change = Change.all[each(0..Change.all.size)]
  make(tab, change)
  wait(1h)
  expect shown(other, change) != shown(tab, change) and is_warned(tab)

  tab.set_storage_full(false)
  change_mark(tab, "Magnet Train", "Method", "2")
  wait(1s)
  expect shown(other, change) == shown(tab, change) and not is_warned(tab)
}

test "a half-typed list of projects outlasts its tab, until she adds it" {
  first = open_phone()
  tap(first, "Start my own")
  first.type("One name on each line", "Yeast\nKites")
  first.close()
  tab = open_phone()
  for step in ["Add projects", "Add 2 projects"] { tap(tab, step) }
  tab.reload()
  expect text_of(tab, ".grid strong") == "Yeast | Kites"
  tap(tab, "Add projects")
  expect tab.value("One name on each line") == ""
}
