// What she can see on a screen of 320 by 568.
import test_tabs { BoundingBox, BrowserTab, css, wait }
import ./judge { mark, open_phone, prefer, start_own_sheet, tap, tap_at_once }

with test_tabs

const shrimp = "The Effect of Salinity on Brine Shrimp Hatching"
const radish = "The Effect of Soil pH on Radish Growth"

// This leaves the question about them open.
fn finish_both(first: Str, second: Str) -> BrowserTab {
  tab = open_phone()
  tab.resize(320, 568)
  tab.set_reduced_motion(true)
  start_own_sheet(tab, "{first}\n{second}\nAnts")
  mark(tab, first, "7 7 7 7")
  mark(tab, second, "7 7 6 6")
  tab
}

fn is_on_screen(box: BoundingBox) -> Bool {
  box.x >= 0.0 and box.y >= 0.0 and box.x + box.width <= 320.0 and box.y + box.height <= 568.0
}

test "a comparison's closing button is wholly in view, however long the names are" {
  set_time_limit(120s)
  repeats = each(1, 12)
  tab = finish_both(shrimp.repeat(repeats), radish.repeat(repeats))
  expect is_on_screen(tab.bounding_box("Not now"))
  prefer(tab, radish.repeat(repeats))
  wait(400ms)
  expect is_on_screen(tab.bounding_box("Keep the flag for now"))
  for step in [css(".preferred button", text: "Analysis 6"), css(".adjust button", text: "10")] {
    tap(tab, step)
  }

  expect is_on_screen(tab.bounding_box("Done"))
  tap_at_once(tab, "Done", within: css("dialog"))
  expect tab.count(css("dialog")) == 0
}

test "with titles of an ordinary length, that button covers none of the verdict's keys" {
  set_time_limit(120s)
  tab = finish_both(shrimp, radish)
  prefer(tab, radish)
  keys = tab.bounding_box(css(".adjust"))
  expect is_on_screen(keys) and not keys.overlaps(tab.bounding_box("Keep the flag for now"))
}
