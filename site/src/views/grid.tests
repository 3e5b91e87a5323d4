import test_tabs { BrowserTab }
import ../judge { cell, change_mark, standing_out, tap, text_of }
import ../phone { open_phone }

with test_tabs

const plane = "Paper Plane Wings"
const creek = "Creek Microplastics"
const feeder = "Bird Feeder Colors"

// The plane has 7 9 8 9. It's flagged with the creek's 6 9 9 9, and with the feeder's 8 7 8 9.
fn flag_the_plane_twice() -> BrowserTab {
  tab = open_phone()
  change_mark(tab, creek, "Question", "6")
  tab
}

test "a row in two flags picks out the criteria of both, and its rivals only their own" {
  tab = flag_the_plane_twice()
  expect [plane, creek, feeder].map(name => standing_out(tab, name)) == ["Q M A", "Q A", "Q M"]
  expect tab.name_of(cell(plane, "Method")) == "{plane}, Method: 9, flagged"
  expect tab.name_of(cell(plane, "Interview")) == "{plane}, Interview: 9"
}

test "settling one of a row's flags leaves the other, which its badge then opens" {
  tab = flag_the_plane_twice()
  change_mark(tab, creek, "Method", "10")
  expect [plane, creek, feeder].map(name => standing_out(tab, name)) == ["Q M", "", "Q M"]
  tap(tab, "Settle the flag on {plane}")
  expect text_of(tab, ".score-card strong") == "{plane} | {feeder}"
}

test "a screen reader hears a blank as a blank, and a zero as a zero" {
  tab = open_phone()
  change_mark(tab, "Solar Oven", "Question", "0")
  expect tab.name_of(cell("Solar Oven", "Question")) == "Solar Oven, Question: 0"
  expect tab.name_of(cell("Solar Oven", "Method")) == "Solar Oven, Method: blank"
}
