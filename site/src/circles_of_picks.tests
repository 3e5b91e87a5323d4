// No marks can clear a circle's flags, so its verdict sends her to the picks.
import test_tabs { BrowserTab, css, wait }
import ./judge {
  adjust, bring_back, close_verdict, flagged_rows, go_to, judge_four, prefer, tap, tap_at_once,
  text_of, withdraw,
}
import ./phone { open_phone }

with test_tabs

// This leaves the verdict on Clay over Ants open.
fn close_the_circle() -> BrowserTab {
  tab = open_phone()
  judge_four(tab, of_bees_and_clay: "Bees")
  tap(tab, "Ants and Clay")
  prefer(tab, "Clay")
  tab
}

fn heading_and_circle(tab: BrowserTab) -> Text { text_of(tab, ".verdict h2, .circle span") }

test "each flag in a circle names it, until she changes a pick" {
  tab = close_the_circle()
  expect text_of(tab, ".loose-ends .flag") == "1 | 2"
  expect heading_and_circle(tab) == "A pick has to change | Clay over Ants over Bees over Clay"
  expect text_of(tab, ".adjust") == "Open Ants over Bees Open Bees over Clay"
  tap(tab, "Open Bees over Clay")
  expect heading_and_circle(tab) == "A pick has to change | Bees over Clay over Ants over Bees"
  tap(tab, "Pick this one")
  expect heading_and_circle(tab) == "Your marks agree"
  close_verdict(tab)
  expect flagged_rows(tab) == "Ants | Clay"
  tap(tab, "Settle the flag on Ants")
  expect heading_and_circle(tab) == "Your marks disagree"
  close_verdict(tab)
  go_to(tab, "Marks")
  expect text_of(tab, ".grid .mark").replace(" | ", "") == "9999" + "8877" + "8887" + "5555"
}

test "a pick in the circle that isn't flagged opens with its usual verdict" {
  tab = close_the_circle()
  tap(tab, "Open Ants over Bees")
  expect heading_and_circle(tab) == "Your marks agree"
    and text_of(tab, ".score-card strong") == "Ants | Bees"
}

test "she can still change a mark in a circle, and then go back to its picks" {
  tab = close_the_circle()
  adjust(tab, "Ants", "Method 9", "8")
  expect text_of(tab, ".sum") == "Total 35 | Total 31"
  for step in ["Other picks", "Open Bees over Clay"] { tap(tab, step) }
  expect text_of(tab, ".score-card strong") == "Bees | Clay" and tab.count(css(".keys")) == 0
}

test "a double tap in a circle doesn't open a second pick, or close the verdict" {
  set_time_limit(120s)
  tab = close_the_circle()
  tap(tab, "Open Bees over Clay")
  tap_at_once(tab, "Open Ants over Bees", within: css("dialog"))
  expect text_of(tab, ".score-card strong") == "Bees | Clay"
  for step in [css(".preferred button", text: "Method 8"), "Other picks"] { tap(tab, step) }
  tap_at_once(tab, "Keep the flag for now", within: css("dialog"))
  expect tab.count(css("dialog")) == 1
  wait(400ms)
  tap_at_once(tab, "Open Ants over Bees", within: css("dialog"))
  expect text_of(tab, ".score-card strong") == "Ants | Bees"
}

test "no circle goes through a withdrawn project, until it's back" {
  tab = close_the_circle()
  close_verdict(tab)
  withdraw(tab, "Bees")
  for name in ["Ants", "Bees"] {
    tap(tab, "Settle the flag on {name}")
    expect heading_and_circle(tab) == "Your marks disagree"
    close_verdict(tab)
  }

  bring_back(tab, "Bees")
  tap(tab, "Settle the flag on Ants")
  expect heading_and_circle(tab) == "A pick has to change | Clay over Ants over Bees over Clay"
}
