// Settling a flag doesn't hide the drift that raised it.
import test_tabs { BrowserTab, css }
import ./judge {
  adjust, change_mark, flagged_rows, go_to, mark, prefer, read_drift, start_own_sheet, tap, text_of,
  wipe,
}
import ./phone { open_phone }

with test_tabs

const one_harder = "Leaning a little harder | 1 harder | 0 steady | 0 softer"
const one_steady = "Holding steady | 0 harder | 1 steady | 0 softer"

fn settle_bees() -> BrowserTab {
  tab = open_phone()
  start_own_sheet(tab, "Ants\nBees")
  mark(tab, "Ants", "7 7 7 7")
  mark(tab, "Bees", "7 7 6 6")
  prefer(tab, "Bees")
  adjust(tab, "Bees", "Interview 6", "9")
  tap(tab, "Done")
  tab
}

fn answers(tab: BrowserTab) -> Text { text_of(tab, ".answers span, .answers small") }

fn set_interview(tab: BrowserTab, key: Str) {
  go_to(tab, "Marks")
  change_mark(tab, "Bees", "Interview", key)
}

test "a settled pick leans by its kept totals, through a reload, a blank and a new pick" {
  tab = settle_bees()
  for _ in 0..2 {
    expect read_drift(tab) == one_harder
    expect answers(tab) == "Bees over Ants | harder | was 26 to 28 · settled"
    expect text_of(tab, ".dot") == "28 | 29" and tab.count(css(".flagged")) == 0
    tab.reload()
  }

  set_interview(tab, "Blank")
  expect flagged_rows(tab) == "Ants | Bees"
  expect read_drift(tab) == one_harder and tab.count(css(".summary.flagged")) == 1
  expect answers(tab) == "Bees over Ants | harder | was 26 to 28"

  set_interview(tab, "9")
  go_to(tab, "Drift")
  for step in [css(".answers button"), "Pick this one", "Keep the flag for now"] { tap(tab, step) }
  expect read_drift(tab) == one_steady and text_of(tab, ".dot.flagged") == "28 | 29"
  expect answers(tab) == "Ants over Bees | steady | was 28 to 26"
}

test "after a wipe, her pick leans by the new marks" {
  tab = settle_bees()
  wipe(tab, "Bees")
  mark(tab, "Bees", "8 8 8 8")
  expect tab.count(css("dialog, .flag")) == 0
  expect read_drift(tab) == one_steady and answers(tab) == "Bees over Ants | steady"
}

test "undoing the wipe brings the kept totals back" {
  tab = settle_bees()
  wipe(tab, "Bees")
  tap(tab, "Undo")
  expect read_drift(tab) == one_harder and answers(tab) == "Bees over Ants | harder | was 26 to 28"
}

test "a slip stops counting if she undoes the answer" {
  tab = settle_bees()
  for _ in 0..2 { tap(tab, "Undo") }
  change_mark(tab, "Bees", "Interview", "9")
  for step in ["Close", "Compare Bees"] { tap(tab, step) }
  prefer(tab, "Bees")
  tap(tab, "Done")
  expect read_drift(tab) == one_steady and answers(tab) == "Bees over Ants | steady | was 29 to 28"
}
