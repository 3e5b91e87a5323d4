// One tab has changes that it couldn't save, and another has changed the sheet since.
import test_tabs { BrowserTab, css, open_tab, wait }
import ./judge {
  change_mark, mark, mark_and_prefer, open_phone, row, start_own_sheet, tap, text_of, turn_to,
}

with test_tabs

const no_room =
  "Your changes couldn’t be saved on this device. Keep this page open until you’ve handed in."

const other_tab = "Another tab has changed the sheet, so your changes here aren’t saved."

fn warning(tab: BrowserTab) -> Text {
  text_of(tab, ".banner[role=alert]").replace("Keep this one", "").trim()
}

// Bees' marks and her answer aren't saved, though there's room again.
fn fail_to_save() -> BrowserTab {
  tab = open_phone()
  start_own_sheet(tab, "Ants\nBees\nClay")
  mark(tab, "Ants", "7 7 7 7")
  tab.set_storage_full(true)
  mark_and_prefer(tab, "Bees", "6 6 6 6", "Ants")
  tab.set_storage_full(false)
  expect warning(tab) == no_room
  tab
}

fn visit_another_tab(tab: BrowserTab, steps: fn(BrowserTab)) {
  tab.hide()
  other = open_tab("/")
  steps(other)
  other.close()
  tab.show()
}

fn give_ants_an_8(tab: BrowserTab) { change_mark(tab, "Ants", "Question", "8") }

test "she can keep the sheet that she sees, and saving then goes on" {
  tab = fail_to_save()
  visit_another_tab(tab, give_ants_an_8)
  expect warning(tab) == other_tab and tab.is_visible("Keep this one")
  mark_and_prefer(tab, "Clay", "5 5 5 5", "Bees")
  tap(tab, "Keep this one")
  expect warning(tab) == ""
  change_mark(tab, "Clay", "Method", "4")
  tab.reload()
  expect text_of(tab, ".grid .total") == "28 | 24 | 19"
  turn_to(tab, "Drift")
  expect text_of(tab, ".answers span") == "Bees over Clay | Ants over Bees"
}

test "until she does, a reload opens the other tab's sheet" {
  tab = fail_to_save()
  visit_another_tab(tab, give_ants_an_8)
  mark_and_prefer(tab, "Clay", "5 5 5 5", "Bees")
  tab.reload()
  expect row(tab, "Ants") == "8 7 7 7 = 29" and warning(tab) == ""
  for name in ["Bees", "Clay"] { expect row(tab, name) == "– – – – = –" }
}

test "if the other tab changes nothing, she isn't asked, and her next mark saves everything" {
  tab = fail_to_save()
  visit_another_tab(tab, _ => wait(1s))
  expect warning(tab) == no_room and not tab.is_visible("Keep this one")
  mark(tab, "Clay", "5")
  expect warning(tab) == ""
  tab.reload()
  expect text_of(tab, ".grid .total") == "28 | 24 | –" and row(tab, "Clay") == "5 – – – = –"
}
