// How many places win a prize, and the second looks that they call for.
import test_tabs { BrowserTab, css }
import ./judge {
  adjust, change_mark, close_verdict, finish_bridges, flagged_rows, go_to, judge_four, loose_ends,
  mark, mark_and_prefer, prefer, read_drift, row, start_own_sheet, tap, text_of, withdraw,
}
import ./phone { open_phone, sleep_through }

with test_tabs

fn winners(tab: BrowserTab) -> Text { text_of(tab, ".podium") }

fn sample_with_places(places: Str) -> BrowserTab {
  tab = open_phone()
  go_to(tab, "Ranking")
  tab.type("Prize places", places)
  tab
}

test "the highlighted places follow the number, which is saved and can be undone" {
  tab = sample_with_places("10")
  expect text_of(tab, "option") == "0 | 1 | 2 | 3 | 4 | 5 | 6 | 7 | 8 | 9 | 10"
  expect winners(tab) == "1 | 2 | 3 | 4 | 5 | 6 | 7 | 8 | 9 | 10"
  tab.type("Prize places", "2")
  tab.type("Prize places", "0")
  expect winners(tab) == ""
  tap(tab, "Undo")
  expect tab.is_visible("Undid the number of prize places.") and tab.value("Prize places") == "2"
  tab.reload()
  go_to(tab, "Ranking")
  expect winners(tab) == "1 | 2" and tab.value("Prize places") == "2"
}

test "a number that she set on the sample is her work, and a new sheet has three" {
  tab = sample_with_places("5")
  for step in ["Start my own", "Erase the sheet", "Cancel"] { tap(tab, step) }
  expect tab.value("Prize places") == "3"
}

test "setting the number keeps a mark that this tab slept through" {
  tab = sample_with_places("5")
  sleep_through(tab, `"Solar Oven","note":"","marks":{}`, `"Solar Oven","marks":{"method":2}`)
  tab.type("Prize places", "1")
  go_to(tab, "Marks")
  expect row(tab, "Solar Oven") == "– 2 – – = –"
}

fn status(tab: BrowserTab) -> Text { text_of(tab, ".summary > *") }

fn due(tab: BrowserTab) -> Text { text_of(tab, ".second-looks li") }

test "with every flag of the sample settled, she's told of her drift and of three second looks" {
  tab = open_phone()
  expect read_drift(tab) == "Leaning a little harder | 2 harder | 8 steady | 0 softer"
  go_to(tab, "Marks")
  finish_bridges(tab, "7 7")
  prefer(tab, "Spaghetti Bridges")
  adjust(tab, "Spaghetti Bridges", "Interview 7", "9")
  close_verdict(tab)
  change_mark(tab, "Ice-Melt Salts", "Method", "8")
  change_mark(tab, "Bird Feeder Colors", "Method", "9")
  expect tab.count(css(".flag")) == 0
  expect read_drift(tab) == "You may be marking harder | 3 harder | 8 steady | 0 softer"
  go_to(tab, "Ranking")
  expect status(tab) == "Before you hand it in | 3 second looks · 2 projects to finish"

  // Sunscreen Beads and Spaghetti Bridges both have 31, and share fourth place.
  expect due(tab)
    == "Creek Microplastics and Bird Feeder Colors | Paper Plane Wings and Sunscreen Beads"
      + " | Paper Plane Wings and Spaghetti Bridges"
}

test "a second look asks the usual question, and her answer is like any other" {
  tab = open_phone()
  judge_four(tab, of_bees_and_clay: "Clay")
  expect status(tab) == "Before you hand it in | 1 second look" and tab.count(css("dialog")) == 0
  tap(tab, "Copy ranking")
  expect tab.copied()?.ends_with("20 of 40\n\nNot compared\n- Ants and Clay\n") == true
  tap(tab, "Ants and Clay")
  expect text_of(tab, ".choice") == "Earlier Ants | Later Clay"
  prefer(tab, "Clay")
  expect flagged_rows(tab) == "Ants | Clay"
  for (line, key) in [
    ("Question 8", "10"), ("Method 8", "9"), ("Analysis 8", "9"), ("Interview 7", "9"),
  ] {
    adjust(tab, "Clay", line, key)
  }

  tap(tab, "Done")
  expect text_of(tab, ".ranked strong, .summary h2")
    == "Ready to hand in | Clay | Ants | Bees | Dams"
  expect read_drift(tab) == "Leaning a little harder | 1 harder | 3 steady | 0 softer"
}

test "every project in a tie wins, and has its second look" {
  tab = open_phone()
  start_own_sheet(tab, "Ants\nBees\nClay\nDams")
  mark(tab, "Ants", "7 7 7 7")
  for name in ["Bees", "Clay"] {
    mark(tab, name, "7 7 7 7")
    for step in ["Too close to call", "Done"] { tap(tab, step) }
  }

  mark_and_prefer(tab, "Dams", "5 5 5 5", "Ants")
  go_to(tab, "Ranking")
  tab.type("Prize places", "1")
  expect winners(tab) == "=1 | =1 | =1" and due(tab) == "Bees and Clay | Clay and Dams"
  tab.type("Prize places", "0")
  expect winners(tab) == "" and due(tab) == "" and tab.is_visible("Ready to hand in")
  tap(tab, "Undo")
  for _ in 0..2 {
    expect tab.value("Prize places") == "1" and due(tab) == "Bees and Clay | Clay and Dams"
    tab.reload()
    go_to(tab, "Ranking")
  }
}

fn mark_as_too_close(tab: BrowserTab, name: Str, keys: Str) {
  mark(tab, name, keys)
  for step in ["Too close to call", "Done"] { tap(tab, step) }
}

fn start_with_one_prize(names: Str) -> BrowserTab {
  tab = open_phone()
  start_own_sheet(tab, names)
  go_to(tab, "Ranking")
  tab.type("Prize places", "1")
  go_to(tab, "Marks")
  tab
}

test "a tied runner-up has its second look, though its row is the lower" {
  tab = start_with_one_prize("Ants\nBees\nClay")
  mark(tab, "Ants", "9 9 9 9")
  mark_and_prefer(tab, "Bees", "9 9 9 8", "Ants")
  mark_as_too_close(tab, "Clay", "8 9 9 9")
  go_to(tab, "Ranking")
  expect status(tab) == "Before you hand it in | 1 second look" and due(tab) == "Ants and Clay"
  tap(tab, "Copy ranking")
  expect tab.copied()?.ends_with("35 of 40\n\nNot compared\n- Ants and Clay\n") == true
  tab.type("Prize places", "2")
  expect tab.is_visible("Ready to hand in")
  tab.type("Prize places", "1")
  tap(tab, "Ants and Clay")
  prefer(tab, "Ants")
  close_verdict(tab)
  expect tab.is_visible("Ready to hand in") and due(tab) == ""
}

test "the last winner listed is set beside each project in the best place without a prize" {
  tab = start_with_one_prize("Ants\nBees\nClay\nDams\nEggs\nFish")
  mark(tab, "Ants", "9 9 9 9")
  mark_as_too_close(tab, "Bees", "9 9 9 9")
  mark_and_prefer(tab, "Clay", "8 8 8 8", "Ants")
  for name in ["Dams", "Eggs"] { mark_as_too_close(tab, name, "8 8 8 8") }
  mark_and_prefer(tab, "Fish", "5 5 5 5", "Clay")
  go_to(tab, "Ranking")
  expect due(tab) == "Bees and Clay | Bees and Dams | Bees and Eggs"
  expect status(tab) == "Before you hand it in | 3 second looks"
  withdraw(tab, "Dams")
  go_to(tab, "Ranking")
  expect due(tab) == "Bees and Clay | Bees and Eggs"
  tab.type("Prize places", "0")
  expect tab.is_visible("Ready to hand in") and due(tab) == ""
}

test "a waiting question that's also a second look is counted once, whichever ranks higher" {
  (bees, look) = each(("6 6 6 6", "Ants and Bees"), ("8 8 8 8", "Bees and Ants"))
  tab = open_phone()
  start_own_sheet(tab, "Ants\nBees\nClay")
  mark(tab, "Ants", "7 7 7 7")
  mark(tab, "Bees", bees)
  tap(tab, "Not now")
  mark(tab, "Clay", "10 10 10")
  go_to(tab, "Ranking")
  tab.type("Prize places", "0")
  expect text_of(tab, ".summary p") == "1 comparison to make · 1 project to finish"
  tap(tab, "Undo")
  expect text_of(tab, ".summary p") == "1 second look · 1 project to finish"
  expect loose_ends(tab) == "Compare Bees"
  tap(tab, look)
  expect text_of(tab, ".choice") == "Earlier Ants | Later Bees"
  for step in ["Too close to call", "Done"] { tap(tab, step) }
  expect text_of(tab, ".summary p, .loose-ends, .second-looks") == "1 project to finish"
}

test "second looks are counted after flags and questions, and before projects to finish" {
  tab = open_phone()
  finish_bridges(tab, "2 2")
  tap(tab, "Not now")
  go_to(tab, "Ranking")
  expect text_of(tab, ".summary p")
    == "2 flags to settle · 1 comparison to make · 1 second look · 2 projects to finish"
}
