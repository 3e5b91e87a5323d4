import csv
import test_tabs
import ../judge {
  change_mark, finish_bridges, go_to, prefer, press_keys, start_own_sheet, tap, text_of,
}
import ../phone { open_phone }

with test_tabs

test "the ranking goes by total, shares a tied place, and leaves out the unfinished" {
  tab = open_phone()
  finish_bridges(tab, "9 9")
  tap(tab, "Not now")
  change_mark(tab, "Soda Volcano", "Method", "Blank")
  go_to(tab, "Ranking")
  expect text_of(tab, ".place") == "1 | =2 | =2 | 4 | 5 | 6 | 7 | 8 | 9 | 10 | 11"
  expect text_of(tab, ".total") == "37 | 33 | 33 | 32 | 31 | 30 | 27 | 26 | 24 | 22 | 20"
  expect text_of(tab, "tr:has(.podium) strong")
    == "Creek Microplastics | Paper Plane Wings | Spaghetti Bridges"
  expect text_of(tab, ".unranked strong") == "Soda Volcano | Solar Oven | Worm Compost"
  expect text_of(tab, ".to-go") == "1 mark to go | 4 marks to go | 4 marks to go"

  // The blank flags both answers about Soda Volcano, on top of the sample's two flags. The
  // question that she put off is one of the second looks.
  expect text_of(tab, ".summary p") == "4 flags to settle · 2 second looks · 3 projects to finish"
}

test "a sheet is ready only when nothing is left to finish, compare or settle" {
  tab = open_phone()
  start_own_sheet(tab, "Yeast\nKites")
  go_to(tab, "Ranking")
  expect text_of(tab, ".summary h2") == "Nothing to rank yet"
  tap(tab, "Yeast")
  press_keys(tab, "5 5 5 5")
  expect text_of(tab, ".summary p") == "1 project to finish"
  tap(tab, "Next: Kites")
  press_keys(tab, "0 0 0 0")
  expect text_of(tab, ".summary p") == "1 second look"
  prefer(tab, "Kites")
  expect text_of(tab, ".summary p") == "1 flag to settle"
  expect text_of(tab, ".ranked strong") == "Yeast | Kites"
  tap(tab, "Pick this one")
  expect text_of(tab, ".summary h2") == "Ready to hand in"
}

test "what she copies and downloads has her latest marks" {
  tab = open_phone()
  change_mark(tab, "Creek Microplastics", "Method", "10")
  go_to(tab, "Ranking")
  tap(tab, "Copy ranking")
  expect tab.copied()?.lines().get(1) == "1. Creek Microplastics, 38 of 40"
  tap(tab, "Spreadsheet")
  expect csv.rows(tab.downloads()[0].text(), ',')[1].join(",")
    == "1,Creek Microplastics,10,10,9,9,38,"
}

test "she's told that the ranking is copied, and the spreadsheet keeps an accented name" {
  tab = open_phone()
  start_own_sheet(tab, "Évaporation")
  press_keys(tab, "7 7 7 7")
  go_to(tab, "Ranking")
  tap(tab, "Copy ranking")
  expect tab.is_visible("Copied. Paste it into a message.")
  tap(tab, "Spreadsheet")
  file = tab.downloads()[0]
  expect file.name == "science-fair-ranking.csv" and file.body.starts_with("\u{feff}")
  expect file.text().lines()[1] == "1,Évaporation,7,7,7,7,28,"
}
