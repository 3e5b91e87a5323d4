// What she can see on a screen of 320 by 568, either way up.
import json
import test_tabs { BoundingBox, BrowserTab, css, wait }
import ./judge {
  cell, close_verdict, go_to, mark, mark_and_prefer, prefer, press_keys, read_drift,
  start_own_sheet, tap, tap_at_once, text_of,
}
import ./older_sheets
import ./phone { open_small_phone, reload_with }
import ./rules/examples { sheet_of_totals }
import ./rules/sheet { Pair }

with test_tabs

const shrimp = "The Effect of Salinity on Brine Shrimp Hatching"
const radish = "The Effect of Soil pH on Radish Growth"

// This leaves the question about them open.
fn finish_both(first: Str, second: Str) -> BrowserTab {
  tab = open_small_phone()
  start_own_sheet(tab, "{first}\n{second}\nAnts")
  mark(tab, first, "7 7 7 7")
  mark(tab, second, "7 7 6 6")
  tab
}

fn is_on_screen(box: BoundingBox, width: Int = 320, height: Int = 568) -> Bool {
  box.x >= 0.0
    and box.y >= 0.0
    and box.x + box.width <= F64(width)
    and box.y + box.height <= F64(height)
}

test "long names fit a small phone, and the keys stay large enough for a thumb" {
  set_time_limit(120s)
  long_name = "Photosynthesis".repeat(8)
  tab = open_small_phone()
  start_own_sheet(tab, "{long_name} 1")
  press_keys(tab, "10 10 10 10")
  tap(tab, "Add another project")
  tab.type("One name on each line", "{long_name} 2")
  tap(tab, "Add 1 project")
  for key in tab.bounding_boxes(css(".keys button")) {
    expect key.width >= 44.0 and key.height >= 44.0
    expect key.x + key.width <= 320.0 and key.y + key.height <= 568.0
  }

  press_keys(tab, "10 10 10 9")
  expect not tab.overflows_horizontally(css("dialog"))
  prefer(tab, "{long_name} 2")
  for part in ["html", "dialog", ".dock", ".grid"] {
    expect not tab.overflows_horizontally(css(part))
  }
}

test "a comparison's closing button is wholly in view, however long the names are" {
  set_time_limit(120s)
  repeats = each(1, 12)
  tab = finish_both(shrimp.repeat(repeats), radish.repeat(repeats))
  expect is_on_screen(tab.bounding_box("Not now"))
  prefer(tab, radish.repeat(repeats))
  wait(400ms)
  expect is_on_screen(tab.bounding_box("Keep the flag for now"))
  for step in [css(".preferred button", text: "Analysis 6"), css(".adjust button", text: "10")] {
    tap(tab, step)
  }

  expect is_on_screen(tab.bounding_box("Done"))
  tap_at_once(tab, "Done", within: css("dialog"))
  expect tab.count(css("dialog")) == 0
}

test "with titles of an ordinary length, the verdict's closing button covers none of its keys" {
  set_time_limit(120s)
  tab = finish_both(shrimp, radish)
  prefer(tab, radish)
  keys = tab.bounding_box(css(".adjust"))
  expect is_on_screen(keys) and not keys.overlaps(tab.bounding_box("Keep the flag for now"))
}

fn expect_keys_in_view(tab: BrowserTab) {
  (keys, button) =
    (tab.bounding_boxes(css(".adjust .keys button")), tab.bounding_box(css(".verdict .main")))
  expect keys.size == 12 and is_on_screen(button)
  for key in keys {
    expect is_on_screen(key) and not key.overlaps(button)
    expect key.width >= 44.0 and key.height >= 44.0
  }
}

test "a sheet from before kept totals opens, and with long titles and words all of its verdict is in view" {
  set_time_limit(120s)
  tab = open_small_phone()
  reload_with(tab, older_sheets.before_kept_totals)
  go_to(tab, "Ranking")
  expect tab.value("Prize places") == "3" and tab.count(css("tr:has(.flag)")) == 2
  expect read_drift(tab) == "Leaning a little harder | 1 harder | 0 steady | 0 softer"
  expect text_of(tab, ".answers small") == "harder"
  for step in [css(".answers button"), css(".preferred button", text: "Interview 6")] {
    tap(tab, step)
  }

  expect_keys_in_view(tab)
  expect is_on_screen(tab.bounding_box(css(".verdict h2")))
  expect not tab.bounding_box(css(".preferred")).overlaps(tab.bounding_box(css(".adjust")))
  wait(400ms)
  tap_at_once(tab, css(".adjust button", text: "9"), within: css("dialog"))
  tap(tab, "Done")
  expect read_drift(tab) == "Holding steady | 0 harder | 1 steady | 0 softer"
}

test "the verdict's keys stay in view, and in place, however long the titles and words are" {
  set_time_limit(120s)
  tab = open_small_phone()
  reload_with(
    tab,
    older_sheets.before_kept_totals
      .replace("Effect", "Effect ".repeat(each(10, 80)))
      .replace("six", "six ".repeat(40)),
  )
  for step in [css(".loose-ends button"), css(".preferred button", text: "Interview 6")] {
    tap(tab, step)
  }

  expect_keys_in_view(tab)
  before = tab.bounding_box(css(".adjust"))
  tap(tab, css(".adjust button", text: "9"))
  expect tab.is_visible("Done") and tab.bounding_box(css(".adjust")) == before
  tap(tab, "Pick this one")
  expect tab.is_visible("Keep the flag for now")
  expect_keys_in_view(tab)
}

test "a second look that closes a long circle of long titles works with one thumb" {
  set_time_limit(120s)
  var sheet = sheet_of_totals([30, 10, 11, 12, 13, 29])
  for id in 1..=6 { sheet.rename(id, "{shrimp} {id}") }
  for id in 1..6 { sheet.answer(Pair(id, id + 1), :first) }
  tab = open_small_phone()
  reload_with(tab, json.encode(sheet))
  go_to(tab, "Ranking")
  for control in tab.bounding_boxes(css("select, .second-looks button")) {
    expect is_on_screen(control) and control.height >= 44.0
  }

  expect not tab.overflows_horizontally(css(".screen"))
  tap(tab, "{shrimp} 1 and {shrimp} 6")
  prefer(tab, "{shrimp} 6")
  expect tab.count(css(".other-picks button")) == 5
  expect is_on_screen(tab.bounding_box(css(".other-picks")))
  for part in ["dialog", ".evidence"] { expect not tab.overflows_horizontally(css(part)) }
  tap(tab, "Open {shrimp} 5 over {shrimp} 6")
  expect is_on_screen(tab.bounding_box(css(".verdict h2")))
  tap(tab, css(".preferred button", text: "Interview 3"))
  expect_keys_in_view(tab)
  tap(tab, "Pick this one")
  expect text_of(tab, ".verdict h2") == "Your marks agree"
}

// The verdict's upper part scrolls, so being on the screen isn't enough.
fn expect_pick_in_view(tab: BrowserTab, width: Int = 320, height: Int = 568) {
  frame = tab.bounding_box(css(".evidence"))
  for box in [frame, tab.bounding_box("Keep the flag for now")] {
    expect is_on_screen(box, width: width, height: height)
  }

  for part in [css(".verdict h2", text: "A pick has to change"), "Pick this one"] {
    box = tab.bounding_box(part)
    expect frame.y <= box.y and box.y + box.height <= frame.y + frame.height
  }
}

test "a circle of long titles shows how to change her pick, without scrolling" {
  set_time_limit(120s)
  reaction = "The Effect of Screen Time on Reaction Speed"
  tab = open_small_phone()
  start_own_sheet(tab, "{shrimp}\n{radish}\n{reaction}")
  for name in [shrimp, radish, reaction] {
    tap(tab, cell(name, "Question"))
    tab.type("Words to remember it by", "six tanks, all counted by hand")
  }

  mark(tab, shrimp, "9 9 9 9")
  mark_and_prefer(tab, radish, "8 8 7 7", shrimp)
  mark_and_prefer(tab, reaction, "8 8 8 7", radish)
  go_to(tab, "Ranking")
  tap(tab, "{shrimp} and {reaction}")
  prefer(tab, reaction)
  wait(400ms)
  expect_pick_in_view(tab)
  tap_at_once(tab, "Pick this one", within: css("dialog"))
  expect text_of(tab, ".verdict h2") == "Your marks agree"
}

fn open_circle(size: Int, title: Str) -> BrowserTab {
  var sheet = sheet_of_totals(List.filled(size, 20))
  for id in 1..=size {
    sheet.rename(id, "{title} {id}")
    sheet.answer(Pair(id, id % size + 1), :first)
  }

  tab = open_small_phone()
  reload_with(tab, json.encode(sheet))
  tap(tab, css(".loose-ends .flagged:first-child"))
  tab
}

test "a longer circle shows how to change her pick, and she can still reach its marks" {
  set_time_limit(120s)
  (size, repeats) = each((20, 1), (3, 12))
  tab = open_circle(size, shrimp.repeat(repeats))
  expect_pick_in_view(tab)
  tap(tab, css(".preferred button", text: "Interview 5"))
  expect_keys_in_view(tab)
}

test "a circle shows how to change her pick on a phone that's held sideways" {
  set_time_limit(120s)
  radishes = "The Effect of Different Types of Fertilizer on the Growth of Radishes"
  beans = "The Effect of Different Types of Fertilizer on the Growth of Beans"
  reaction = "The Effect of Screen Time on Reaction Speed"
  tab = open_small_phone(is_sideways: true)
  start_own_sheet(tab, "{radishes}\n{beans}\n{reaction}")
  tap(tab, "Mark {radishes}")
  press_keys(tab, "9 9 9 9")
  for (name, keys, pick) in [(beans, "8 8 7 7", radishes), (reaction, "8 8 8 7", beans)] {
    tap(tab, "Next: {name}")
    press_keys(tab, keys)
    prefer(tab, pick)
    close_verdict(tab)
  }

  go_to(tab, "Ranking")
  tap(tab, "{radishes} and {reaction}")
  prefer(tab, reaction)
  wait(400ms)
  expect_pick_in_view(tab, width: 568, height: 320)
  tap_at_once(tab, "Pick this one", within: css("dialog"))
  expect text_of(tab, ".verdict h2") == "Your marks agree"
}

test "any circle shows how to change her pick, on a screen of any height that the page allows" {
  set_time_limit(120s)
  (size, repeats) = each((3, 0), (3, 1), (20, 1), (3, 12))
  tab = open_circle(size, "Ants {shrimp.repeat(repeats)}")
  for height in 320..=760 by 20 {
    for width in [320, 568, 900] {
      if max(width, height) < 568 { continue }
      tab.resize(width, height)
      expect_pick_in_view(tab, width: width, height: height)
    }
  }
}

test "the grid and the ranking show all of two names that begin alike" {
  set_time_limit(120s)
  second = each(Text(radish), shrimp + " Rates")
  tab = finish_both(shrimp, second)
  prefer(tab, second)
  tap(tab, "Keep the flag for now")
  for screen in ["Marks", "Ranking"] {
    go_to(tab, screen)
    for number in 1..=2 {
      selector = "tbody tr:nth-child({number}):has(.flag)"
      (row, name) = (tab.bounding_box(css(selector)), tab.bounding_box(css("{selector} strong")))
      expect row.y <= name.y and name.y + name.height <= row.y + row.height
      expect not tab.overflows_horizontally(css("{selector} strong"))
    }

    for part in ["html", ".sheet-table"] { expect not tab.overflows_horizontally(css(part)) }
  }
}

test "the rows of short names stay tight, even if they begin alike" {
  set_time_limit(120s)
  tab = open_small_phone()
  if each(false, true) { start_own_sheet(tab, "Ants\nPlant Growth A\nPlant Growth B") }
  expect tab.bounding_boxes(css("tbody tr")).map(row => row.height.ceil()).max() == 43.0
}
