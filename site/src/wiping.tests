// A project whose four marks she has blanked loses its turn in the morning.
import test_tabs { BrowserTab, css }
import ./judge {
  close_verdict, flagged_rows, go_to, loose_ends, mark, mark_and_prefer, prefer, read_drift,
  start_own_sheet, tap, text_of, wipe,
}
import ./phone { open_phone }

with test_tabs

fn own_sheet() -> BrowserTab {
  tab = open_phone()
  start_own_sheet(tab, "Ants\nBees\nClay")
  tab
}

fn ants_over_bees() -> BrowserTab {
  tab = own_sheet()
  mark(tab, "Ants", "7 7 7 7")
  mark(tab, "Bees", "6 6 6 6")
  prefer(tab, "Ants")
  tap(tab, "Done")
  tab
}

test "a row that she finished by mistake and wiped is asked about when she really judges it" {
  tab = own_sheet()
  mark(tab, "Clay", "7 7 7 7")
  wipe(tab, "Clay")
  if each(false, true) { tab.reload() }
  mark(tab, "Ants", "7 7 7 7")
  expect tab.count(css("dialog")) == 0
  mark(tab, "Bees", "4 4 4 4")
  prefer(tab, "Ants")
  tap(tab, "Done")
  mark(tab, "Clay", "7 7 6 6")
  expect text_of(tab, ".choice") == "Earlier Ants | Later Clay"
  prefer(tab, "Clay")
  tap(tab, "Keep the flag for now")
  expect flagged_rows(tab) == "Ants | Clay"
  expect read_drift(tab) == "Leaning a little harder | 1 harder | 1 steady | 0 softer"
  expect loose_ends(tab) == "Settle Clay"
  go_to(tab, "Ranking")
  tap(tab, "Copy ranking")
  ending = "\nStill flagged\n- Preferred Clay to Ants\n\nNot compared\n- Clay and Bees\n"
  expect tab.copied()?.ends_with(ending) == true
}

test "her pick outlasts a wipe, and leans by the new order" {
  tab = ants_over_bees()
  wipe(tab, "Ants")
  expect flagged_rows(tab) == "Ants | Bees"
  tap(tab, "Settle the flag on Ants")
  expect text_of(tab, ".score-card strong") == "Bees | Ants"
  tap(tab, "Keep the flag for now")
  mark(tab, "Ants", "5 5 5 5")
  expect tab.count(css("dialog")) == 0
  expect read_drift(tab) == "Leaning a little harder | 1 harder | 0 steady | 0 softer"
  expect loose_ends(tab) == "Settle Ants"
  tap(tab, css(".loose-ends button"))
  expect text_of(tab, ".verdict hgroup p") == "You preferred Ants, but it trails 20 to 24."
  expect text_of(tab, ".preferred:last-child strong") == "Ants"
  for step in ["Pick this one", "Done"] { tap(tab, step) }
  expect read_drift(tab) == "Holding steady | 0 harder | 1 steady | 0 softer"
  expect text_of(tab, ".answers span, .loose-ends") == "Bees over Ants"
}

test "a project keeps its turn and its kept totals if she blanks only three marks, or undoes the fourth" {
  tab = ants_over_bees()
  if each(false, true) {
    wipe(tab, "Ants")
    tap(tab, "Undo")
  } else {
    mark(tab, "Ants", "Blank Blank Blank")
  }

  mark(tab, "Ants", "5 5 5 5")
  expect read_drift(tab) == "Holding steady | 0 harder | 1 steady | 0 softer"
  expect text_of(tab, ".chart .label") == "Ants | Bees"
    and text_of(tab, ".dot.flagged") == "20 | 24"
}

test "a new order never asks about a pair again, and decides which questions wait" {
  tab = ants_over_bees()
  mark(tab, "Clay", "8 8 8 8")
  prefer(tab, "Clay")
  tap(tab, "Done")
  wipe(tab, "Ants")
  mark(tab, "Ants", "7 7 7 7")
  expect tab.count(css("dialog")) == 0 and flagged_rows(tab) == ""
  expect read_drift(tab) == "Holding steady | 0 harder | 2 steady | 0 softer"
  expect text_of(tab, ".chart .label") == "Bees | Clay | Ants"
  expect loose_ends(tab) == "Compare Clay"
  tap(tab, "Compare Clay")
  expect text_of(tab, ".choice") == "Earlier Bees | Later Clay"
}

test "a project that she finishes in the verdict is asked about if it was wiped" {
  (blanks, question) = each((4, "Earlier Ants | Later Clay"), (3, ""))
  tab = ants_over_bees()
  mark(tab, "Clay", "5 5 5 5")
  prefer(tab, "Clay")
  for key in ["Blank", "9"] {
    for line in 1..=blanks {
      tap(tab, css(".score-card[aria-label=Clay] .line:nth-of-type({line}):not(.sum)"))
      tap(tab, css(".adjust button", text: key))
    }
  }

  expect tab.count(css("dialog")) == 1 and text_of(tab, ".choice") == question
}

test "a wiped project comes after one that has a turn, and two wiped ones go by their rows" {
  tab = own_sheet()
  mark(tab, "Clay", "8 8 8 8")
  mark_and_prefer(tab, "Ants", "6 6 6 6", "Clay")
  for (wiped, cards) in [("Ants", "Clay | Ants"), ("Clay", "Ants | Clay")] {
    wipe(tab, wiped)
    tap(tab, "Settle the flag on Ants")
    expect text_of(tab, ".score-card strong") == cards
      and text_of(tab, ".preferred strong") == "Clay"
    expect text_of(tab, ".verdict hgroup p")
      == "You preferred Clay, but it can’t lead until both are finished."
    close_verdict(tab)
  }

  expect read_drift(tab) == "Too early to tell | 0 harder | 0 steady | 0 softer"
}
