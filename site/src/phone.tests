// The phone that a page test runs on: its screen, and the sheet that's saved on it.
import test_tabs { BrowserTab, open_blank_tab }

const storage_key = "steady-scores"

pub fn open_screen(width: Int, height: Int) -> BrowserTab {
  tab = open_blank_tab()
  tab.resize(width, height)
  tab.visit("/")
  tab
}

pub fn open_phone() -> BrowserTab { open_screen(390, 760) }

// The smallest screen that the page allows. Its panels don't slide, so they can be measured at
// once.
pub fn open_small_phone(is_sideways: Bool = false) -> BrowserTab {
  tab = if is_sideways { open_screen(568, 320) } else { open_screen(320, 568) }
  tab.set_reduced_motion(true)
  tab
}

pub fn saved_text(tab: BrowserTab) -> Text? { tab.stored(:unsent, storage_key) }

// Saves this text as another tab would. A tab that's asleep doesn't hear of it.
pub fn save_elsewhere(tab: BrowserTab, text: Str?, is_heard: Bool = true) {
  tab.store(:unsent, storage_key, text, is_heard: is_heard)
}

pub fn reload_with(tab: BrowserTab, text: Str) {
  save_elsewhere(tab, text)
  tab.reload()
}

// Changes the saved sheet's text, as another tab does while this one is asleep.
pub fn sleep_through(tab: BrowserTab, before: Str, after: Str) {
  saved = saved_text(tab) else panic("the sheet was saved")
  expect saved.contains(before)
  save_elsewhere(tab, saved.replace(before, after), is_heard: false)
}
