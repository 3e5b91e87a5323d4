import test_tabs { BrowserTab, css }
import ../judge {
  change_mark, finish_bridges, go_to, mark, mark_and_prefer, read_drift, start_own_sheet, tap,
  text_of,
}
import ../phone { open_phone }

with test_tabs

fn bubble(tab: BrowserTab) -> Text? { tab.attribute(css(".bubble"), "style") }

test "the level leans with her picks, and comes back as she changes them" {
  tab = open_phone()
  go_to(tab, "Drift")
  expect text_of(tab, ".summary h2, .level span")
    == "Leaning a little harder | 2 harder | 8 steady | 0 softer"
  expect bubble(tab) == "left: 22%;"
  expect tab.texts(css(".answers .lean"))[..4] == ["harder", "steady", "harder", "steady"]
  flagged = tab.texts(css(".answers .flagged span"))
  expect flagged
    == ["Bird Feeder Colors over Paper Plane Wings", "Ice-Melt Salts over Lemon Battery"]
  for answer in flagged {
    for step in [css(".answers span", text: answer), "Pick this one", "Done"] { tap(tab, step) }
  }

  expect text_of(tab, ".summary h2, .level span")
    == "Holding steady | 0 harder | 10 steady | 0 softer"
  expect bubble(tab) == "left: 50%;"
}

test "each pick that leans moves the bubble one notch, until it reaches the end of the vial" {
  tab = open_phone()
  start_own_sheet(tab, "Ants\nBees\nClay\nDams\nEggs")
  mark(tab, "Ants", "9 9 9 9")
  for (name, keys, percent) in [
    ("Bees", "8 8 8 8", 36), ("Clay", "7 7 7 7", 22), ("Dams", "6 6 6 6", 8),
    ("Eggs", "5 5 5 5", 8),
  ] {
    go_to(tab, "Marks")
    mark_and_prefer(tab, name, keys, name)
    go_to(tab, "Drift")
    expect bubble(tab) == "left: {percent}%;"
  }

  expect read_drift(tab) == "You may be marking harder | 4 harder | 0 steady | 0 softer"
}

test "a sheet with no answers has no reading" {
  tab = open_phone()
  start_own_sheet(tab, "Yeast\nKites")
  go_to(tab, "Drift")
  expect text_of(tab, ".screen h2, .screen h3") == "Too early to tell"
}

test "an earlier pick that trailed leans softer, and too close to call leans nowhere" {
  tab = open_phone()
  change_mark(tab, "Soda Volcano", "Analysis", "10")
  tap(tab, "Close")
  finish_bridges(tab, "7 7")
  for step in ["Too close to call", "Done", "Close"] { tap(tab, step) }
  go_to(tab, "Drift")

  // With 25, the volcano passes the earlier plants' 24 and the later train's 20. She preferred
  // both, which flags them. But it had 18 then, so they only lean once she prefers it.
  expect text_of(tab, ".level span") == "2 harder | 8 steady | 0 softer"
  expect tab.count(css(".answers .flagged")) == 4 and tab.count(css(".chart path.flagged")) == 4
  for answer in ["Plants and Music over Soda Volcano", "Magnet Train over Soda Volcano"] {
    for step in [css(".answers span", text: answer), "Pick this one", "Done"] { tap(tab, step) }
  }

  expect text_of(tab, ".level span") == "3 harder | 6 steady | 1 softer"
  expect bubble(tab) == "left: 22%;"
  expect tab.texts(css(".answers li"))[0] == "Moldy Bread Race and Spaghetti Bridges were too close"
}
