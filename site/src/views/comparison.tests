import test_tabs { BrowserTab }
import ../judge {
  change_mark, finish_bridges, go_to, is_flagged, mark, prefer, row, start_own_sheet, tap, text_of,
}
import ../phone { open_phone }

with test_tabs

const question = "Which was really stronger?"

fn heading_and_detail(tab: BrowserTab) -> Text { text_of(tab, ".verdict hgroup > *") }

test "finishing a project sets it beside the nearest earlier one, without their marks" {
  tab = open_phone()
  finish_bridges(tab, "6 7")
  expect tab.is_visible(question)
  expect text_of(tab, ".choice > *")
    == "Earlier | Lemon Battery | lit the LED, dad hovered | Later | Spaghetti Bridges | held a bucket of sand"
}

test "an answer that agrees with the marks flags nothing" {
  tab = open_phone()
  finish_bridges(tab, "7 7")
  prefer(tab, "Moldy Bread Race")
  expect heading_and_detail(tab)
    == "Your marks agree | You preferred Moldy Bread Race, and it leads 30 to 29."
  expect text_of(tab, ".verdict .disputed") == ""
  tap(tab, "Done")
  expect not is_flagged(tab, "Moldy Bread Race") and not is_flagged(tab, "Spaghetti Bridges")
}

test "an answer that contradicts the marks flags both rows, and changes no mark" {
  tab = open_phone()
  finish_bridges(tab, "7 7")
  prefer(tab, "Spaghetti Bridges")
  expect heading_and_detail(tab)
    == "Your marks disagree | You preferred Spaghetti Bridges, but it trails 29 to 30."
  expect text_of(tab, ".verdict .disputed")
    == "Question 8 | Method 7 | Interview 8 | Question 7 | Method 8 | Interview 7"
  expect text_of(tab, ".sum") == "Total 30 | Total 29"
  expect text_of(tab, ".preferred strong") == "Spaghetti Bridges"
  tap(tab, "Keep the flag for now")
  tab.reload()
  expect is_flagged(tab, "Moldy Bread Race") and is_flagged(tab, "Spaghetti Bridges")
  expect row(tab, "Moldy Bread Race") == "8 7 7 8 = 30"
  expect row(tab, "Spaghetti Bridges") == "7 8 7 7 = 29"
}

test "a tie is flagged whichever she prefers" {
  name = each("Moldy Bread Race", "Spaghetti Bridges")
  tab = open_phone()
  finish_bridges(tab, "7 8")
  prefer(tab, name)
  expect heading_and_detail(tab)
    == "Your marks disagree | You preferred {name}, but they’re tied at 30."
}

test "too close to call flags nothing, and the same pair isn't asked about again" {
  tab = open_phone()
  finish_bridges(tab, "7 8")
  tap(tab, "Too close to call")
  tap(tab, "Done")
  change_mark(tab, "Spaghetti Bridges", "Method", "Blank 8")
  expect not tab.is_visible(question) and not is_flagged(tab, "Spaghetti Bridges")
}

test "too close to call isn't passed off as agreeing with totals that differ" {
  (ants, bees, gap) =
    each(("10 10 10 10", "4 4 4 4", " Your marks put Ants 24 ahead."), ("7 7 7 7", "7 7 7 7", ""))
  tab = open_phone()
  start_own_sheet(tab, "Ants\nBees")
  mark(tab, "Ants", ants)
  mark(tab, "Bees", bees)
  tap(tab, "Too close to call")
  expect heading_and_detail(tab)
    == "Too close to call | You preferred neither, so there’s no flag.{gap}"
  for step in ["Done", "Close"] { tap(tab, step) }
  go_to(tab, "Ranking")
  expect text_of(tab, ".summary > *, .flag")
    == "Ready to hand in | Every project is finished, and no flag is up."
}

test "a correction asks nothing, but finishing again beside a new neighbor does" {
  tab = open_phone()
  change_mark(tab, "Magnet Train", "Method", "9")
  expect not tab.is_visible(question)
  change_mark(tab, "Magnet Train", "Method", "Blank 9")
  expect text_of(tab, ".choice strong") == "Plants and Music | Magnet Train"
}

test "nothing in the question gives away which project has more" {
  tab = open_phone()
  finish_bridges(tab, each("6 6", "6 7"))
  expect text_of(tab, "dialog")
    == [
      "{question} Forget the numbers, and think back to the posters.",
      "Earlier Lemon Battery lit the LED, dad hovered",
      "Later Spaghetti Bridges held a bucket of sand",
      "Not now Too close to call",
    ].join(" ")
}
