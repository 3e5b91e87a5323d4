import test_tabs { BrowserTab, css }
import ../judge { go_to, open_phone, start_own_sheet, tap, text_of }

with test_tabs

fn bubble(tab: BrowserTab) -> Text? { tab.attribute(css(".bubble"), "style") }

test "the level leans with her flags, and comes back as she settles them" {
  tab = open_phone()
  go_to(tab, "Drift")
  expect text_of(tab, ".summary h2, .level span")
    == "You may be marking harder | 2 harder | 8 steady | 0 softer"
  expect bubble(tab) == "left: 22%;"
  flagged = tab.texts(css(".answers .flagged span"))
  expect flagged
    == ["Bird Feeder Colors over Paper Plane Wings", "Ice-Melt Salts over Lemon Battery"]
  for answer in flagged {
    for step in [css(".answers span", text: answer), "Pick this one", "Done"] { tap(tab, step) }
  }

  expect text_of(tab, ".summary h2, .level span")
    == "Holding steady | 0 harder | 10 steady | 0 softer"
  expect bubble(tab) == "left: 50%;"
}

test "a sheet with no answers has no reading" {
  tab = open_phone()
  start_own_sheet(tab, "Yeast\nKites")
  go_to(tab, "Drift")
  expect text_of(tab, ".screen h2, .screen h3") == "Too early to tell"
}
