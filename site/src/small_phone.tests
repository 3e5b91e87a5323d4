// What she can see on a screen of 320 by 568.
import test_tabs { BoundingBox, BrowserTab, css, wait }
import ./judge { go_to, mark, open_phone, prefer, start_own_sheet, tap, tap_at_once, text_of }

with test_tabs

const shrimp = "The Effect of Salinity on Brine Shrimp Hatching"
const radish = "The Effect of Soil pH on Radish Growth"

// This leaves the question about them open.
fn finish_both(first: Str, second: Str) -> BrowserTab {
  tab = open_phone()
  tab.resize(320, 568)
  tab.set_reduced_motion(true)
  start_own_sheet(tab, "{first}\n{second}\nAnts")
  mark(tab, first, "7 7 7 7")
  mark(tab, second, "7 7 6 6")
  tab
}

fn is_on_screen(box: BoundingBox) -> Bool {
  box.x >= 0.0 and box.y >= 0.0 and box.x + box.width <= 320.0 and box.y + box.height <= 568.0
}

test "a comparison's closing button is wholly in view, however long the names are" {
  set_time_limit(120s)
  repeats = each(1, 12)
  tab = finish_both(shrimp.repeat(repeats), radish.repeat(repeats))
  expect is_on_screen(tab.bounding_box("Not now"))
  prefer(tab, radish.repeat(repeats))
  wait(400ms)
  expect is_on_screen(tab.bounding_box("Keep the flag for now"))
  for step in [css(".preferred button", text: "Analysis 6"), css(".adjust button", text: "10")] {
    tap(tab, step)
  }

  expect is_on_screen(tab.bounding_box("Done"))
  tap_at_once(tab, "Done", within: css("dialog"))
  expect tab.count(css("dialog")) == 0
}

test "with titles of an ordinary length, that button covers none of the verdict's keys" {
  set_time_limit(120s)
  tab = finish_both(shrimp, radish)
  prefer(tab, radish)
  keys = tab.bounding_box(css(".adjust"))
  expect is_on_screen(keys) and not keys.overlaps(tab.bounding_box("Keep the flag for now"))
}

fn flag_both(first: Str, second: Str) -> BrowserTab {
  tab = finish_both(first, second)
  prefer(tab, second)
  for step in ["Keep the flag for now", "Close"] { tap(tab, step) }
  tab
}

test "the grid and the ranking show all of two names that begin alike" {
  set_time_limit(120s)
  tab = flag_both(shrimp, each(Text(radish), shrimp + " Rates"))
  for screen in ["Marks", "Ranking"] {
    go_to(tab, screen)
    for number in 1..=2 {
      selector = "tbody tr:nth-child({number}):has(.flag)"
      (row, name) = (tab.bounding_box(css(selector)), tab.bounding_box(css("{selector} strong")))
      expect row.y <= name.y and name.y + name.height <= row.y + row.height
      expect not tab.overflows_horizontally(css("{selector} strong"))
    }

    for part in ["html", ".sheet-table"] { expect not tab.overflows_horizontally(css(part)) }
  }
}

test "the rows of short names stay tight, even if they begin alike" {
  set_time_limit(120s)
  tab = open_phone()
  tab.resize(320, 568)
  if each(false, true) { start_own_sheet(tab, "Ants\nPlant Growth A\nPlant Growth B") }
  expect tab.bounding_boxes(css("tbody tr")).map(row => row.height.ceil()).max() == 43.0
}

test "the chart tells two such names apart, within its own edges" {
  set_time_limit(120s)
  (second, labels) = each(
    (Text(radish), Text("…Salinity on Br… | …Soil pH on Rad…")),
    (shrimp + " Rates", shrimp + " | …Hatching Rates"),
  )
  tab = flag_both(shrimp, second)
  go_to(tab, "Drift")
  expect text_of(tab, ".chart .label") == labels
  chart = tab.bounding_box(css(".chart"))
  for label in tab.bounding_boxes(css(".chart .label")) {
    expect label.x >= chart.x and label.y + label.height <= chart.y + chart.height
  }

  for part in ["html", ".scroller"] { expect not tab.overflows_horizontally(css(part)) }
}
