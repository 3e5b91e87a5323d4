// What a judge does and sees, for the page tests.
import test_tabs { BrowserTab, css, wait }
import ./rules/marks { Criterion }

// She pauses as a person does, since controls that have only just appeared take no taps.
pub fn tap(tab: BrowserTab, target: Str) {
  wait(400ms)
  tab.click(target)
}

// Presses the spot where the target is drawn, with no pause, whether or not it takes taps yet.
pub fn tap_at_once(tab: BrowserTab, target: Str, within: Str) {
  (spot, frame) = (tab.bounding_box(target), tab.bounding_box(within))
  tab.point_at(within, spot.x - frame.x + spot.width / 2.0, spot.y - frame.y + spot.height / 2.0)
  tab.pointer_down()
  tab.pointer_up()
}

pub fn cell(name: Str, criterion: Str) -> Text { css(".grid [aria-label^='{name}, {criterion}']") }

pub fn press_keys(tab: BrowserTab, keys: Str) {
  for key in keys.split(' ') { tap(tab, css(".keypad .keys button", text: key)) }
}

pub fn change_mark(tab: BrowserTab, name: Str, criterion: Str, key: Str) {
  tap(tab, cell(name, criterion))
  press_keys(tab, key)
}

// Gives a project these marks from the left, whether or not it has any.
pub fn mark(tab: BrowserTab, name: Str, keys: Str) {
  for i, key in keys.split(' ') { change_mark(tab, name, Criterion.all[i].label, key) }
}

pub fn wipe(tab: BrowserTab, name: Str) { mark(tab, name, "Blank Blank Blank Blank") }

// Goes to a screen, from under the keypad if that's open.
pub fn go_to(tab: BrowserTab, screen: Str) {
  if tab.is_visible("Close") { tap(tab, "Close") }
  tap(tab, css("[role=tab]", text: screen))
}

// Fills in the open form, with a name on each line, and sends it.
pub fn enter_names(tab: BrowserTab, names: Str) {
  tab.type("One name on each line", names)
  tap(tab, css("form .primary"))
}

pub fn start_own_sheet(tab: BrowserTab, names: Str) {
  tap(tab, "Start my own")
  enter_names(tab, names)
}

pub fn add_projects(tab: BrowserTab, names: Str) {
  go_to(tab, "Marks")
  tap(tab, "Add projects")
  enter_names(tab, names)
}

// Gives the last two marks to the sample's twelfth project, which has 7 and 8 so far.
pub fn finish_bridges(tab: BrowserTab, keys: Str) {
  tap(tab, "Mark Spaghetti Bridges")
  press_keys(tab, keys)
}

pub fn prefer(tab: BrowserTab, name: Str) { tap(tab, css(".choice strong", text: name)) }

// Changes a mark in the verdict, where `line` is as in "Method 6".
pub fn adjust(tab: BrowserTab, name: Str, line: Str, key: Str) {
  tap(tab, css(".score-card[aria-label='{name}'] button", text: line))
  tap(tab, css(".adjust button", text: key))
}

// Marks a project, prefers `pick` in the question that follows, and closes the verdict.
pub fn mark_and_prefer(tab: BrowserTab, name: Str, keys: Str, pick: Str) {
  mark(tab, name, keys)
  prefer(tab, pick)
  close_verdict(tab)
}

pub fn close_verdict(tab: BrowserTab) { tap(tab, css(".verdict .main")) }

// The ranking is Ants, Clay, Bees, Dams, and only Ants and Clay are next to each other unanswered.
pub fn judge_four(tab: BrowserTab, of_bees_and_clay: Str) {
  start_own_sheet(tab, "Ants\nBees\nClay\nDams")
  mark(tab, "Ants", "9 9 9 9")
  mark_and_prefer(tab, "Bees", "8 8 7 7", "Ants")
  mark_and_prefer(tab, "Clay", "8 8 8 7", of_bees_and_clay)
  mark_and_prefer(tab, "Dams", "5 5 5 5", "Bees")
  go_to(tab, "Ranking")
}

// Opens "Edit project" from any screen, and then taps these buttons.
pub fn open_editor(tab: BrowserTab, name: Str, then: [Str] = []) {
  if tab.count(css(".grid")) == 0 { go_to(tab, "Marks") }
  for step in [cell(name, "Question"), "Rename or remove"] { tap(tab, step) }
  for button in then { tap(tab, button) }
}

pub fn rename(tab: BrowserTab, name: Str, new_name: Str) {
  open_editor(tab, name)
  tab.type("Name", new_name)
  tap(tab, "Save")
}

pub fn remove(tab: BrowserTab, name: Str) { open_editor(tab, name, then: ["Remove…", "Remove"]) }

pub fn withdraw(tab: BrowserTab, name: Str) { open_editor(tab, name, then: ["Withdraw", "Close"]) }

pub fn bring_back(tab: BrowserTab, name: Str) {
  open_editor(tab, name, then: ["Bring back", "Close"])
}

pub fn text_of(tab: BrowserTab, selector: Str) -> Text { tab.texts(css(selector)).join(" | ") }

pub fn flagged_rows(tab: BrowserTab) -> Text { text_of(tab, "tr:has(.flag) strong") }

pub fn is_flagged(tab: BrowserTab, name: Str) -> Bool {
  tab.texts(css("tr:has(.flag) strong")).has(name)
}

// A project's four marks and its total, as in "7 8 – – = –".
pub fn row(tab: BrowserTab, name: Str) -> Text {
  cells = tab.texts(css(".grid [aria-label^='{name}, ']"))
  total = tab.texts(css(".grid tr:has([aria-label^='{name}, ']) .total"))
  "{cells.join(" ")} = {total.join(" ")}"
}

pub fn read_drift(tab: BrowserTab) -> Text {
  go_to(tab, "Drift")
  text_of(tab, ".summary h2, .level span")
}

// The criteria that stand out in a project's row, by their initials.
pub fn standing_out(tab: BrowserTab, name: Str) -> Text {
  ["Q", "M", "A", "I"]
    .filter(initial => tab.count(css(".grid .disputed[aria-label^='{name}, {initial}']")) == 1)
    .join(" ")
}

// The questions and flags that wait at the bottom of the screen.
pub fn loose_ends(tab: BrowserTab) -> Text { text_of(tab, ".loose-ends .name") }

// The words of any warning at the top, without its button.
pub fn warning(tab: BrowserTab) -> Text {
  text_of(tab, ".banner[role=alert]").replace("Keep this one", "").trim()
}
