// A withdrawn project keeps its marks, wins nothing, and leaves her nothing to do.
import test_tabs { BrowserTab, css, open_tab, wait }
import ./judge {
  bring_back, change_mark, finish_bridges, flagged_rows, go_to, loose_ends, mark, mark_and_prefer,
  open_editor, read_drift, row, standing_out, start_own_sheet, tap, text_of, withdraw,
}
import ./older_sheets
import ./phone { open_phone, reload_with, saved_text, sleep_through }

with test_tabs

test "withdrawing one of the sample's projects is her work, and the banner stays" {
  tab = open_phone()
  withdraw(tab, "Worm Compost")
  expect tab.is_visible("11 of 13 finished") and row(tab, "Worm Compost") == "– – – – = Out"
  tap(tab, "Start my own")
  expect tab.is_visible("Erase the sheet")
  tap(tab, "Cancel")
  tab.reload()
  expect row(tab, "Worm Compost") == "– – – – = Out"
}

test "the button acts at once, saves no new name, and can be undone" {
  tab = open_phone()
  open_editor(tab, "Soda Volcano")
  tab.type("Name", "Cola Volcano")
  tap(tab, "Withdraw")
  expect tab.count(css("dialog")) == 0 and row(tab, "Soda Volcano") == "4 4 3 7 = Out"
  expect tab.is_visible("10 of 13 finished")
  bring_back(tab, "Soda Volcano")
  for (undone, total) in [("bringing back", "Out"), ("withdrawing", "18")] {
    tap(tab, "Undo")
    expect tab.is_visible("Undid {undone} Soda Volcano.")
    expect row(tab, "Soda Volcano") == "4 4 3 7 = {total}"
  }
}

test "bringing a project straight back leaves the saved sheet as it was" {
  name = each("Lemon Battery", "Spaghetti Bridges", "Worm Compost")
  tab = open_phone()
  change_mark(tab, "Solar Oven", "Question", "1")
  before = saved_text(tab)
  withdraw(tab, name)
  expect saved_text(tab) != before
  bring_back(tab, name)
  expect saved_text(tab) == before
}

test "a withdrawn project is never the next to mark, but takes marks and words" {
  tab = open_phone()
  withdraw(tab, "Spaghetti Bridges")
  withdraw(tab, "Worm Compost")
  tap(tab, "Mark Solar Oven")
  expect text_of(tab, ".keypad .main") == "Add another project"
  change_mark(tab, "Worm Compost", "Method", "4")
  tab.type("Words to remember it by", "no show")
  expect row(tab, "Worm Compost") == "– 4 – – = Out"
    and text_of(tab, "#project-14 small") == "no show"
  expect text_of(tab, ".keypad header p, .keypad .main") == "Out | Next: Solar Oven"
}

test "withdrawing a project that another tab already has doesn't bring it back" {
  tab = open_phone()
  change_mark(tab, "Solar Oven", "Question", "1")
  tap(tab, "Rename or remove")
  sleep_through(tab, `{"question":1},"is_withdrawn":false`, `{"question":2},"is_withdrawn":true`)
  tap(tab, "Withdraw")
  expect row(tab, "Solar Oven") == "2 – – – = Out"
}

fn read_ranking(tab: BrowserTab) -> Text {
  go_to(tab, "Ranking")
  text_of(tab, ".summary h2, .place, .ranked strong")
}

// These two are on the Ranking screen.
fn message(tab: BrowserTab) -> Text {
  tap(tab, "Copy ranking")
  tab.copied() else panic("the ranking was copied")
}

fn last_spreadsheet_row(tab: BrowserTab) -> Text? {
  tap(tab, "Spreadsheet")
  Text(try tab.downloads().last()?.text().lines().last())
}

test "a student who doesn't turn up doesn't hold up the ranking" {
  tab = open_phone()
  start_own_sheet(tab, "Ants\nBees\nClay")
  mark(tab, "Ants", "7 7 7 7")
  mark_and_prefer(tab, "Clay", "6 6 6 6", "Ants")
  withdraw(tab, "Bees")
  for _ in 0..2 {
    expect tab.is_visible("2 of 2 finished") and text_of(tab, ".dock .main") == "Add projects"
    expect read_ranking(tab) == "Ready to hand in | 1 | Ants | 2 | Clay"
    expect text_of(tab, ".screen h3, .withdrawn strong") == "Withdrawn | Bees"
    expect message(tab)
      == "Science fair ranking\n1. Ants, 28 of 40\n2. Clay, 24 of 40\n\nWithdrawn\n- Bees\n"
    expect last_spreadsheet_row(tab) == "withdrawn,Bees,,,,,,"
    tab.reload()
  }

  bring_back(tab, "Bees")
  expect text_of(tab, ".dock .main") == "Mark Bees"
  go_to(tab, "Ranking")
  expect text_of(tab, ".summary p") == "1 project to finish"
}

test "a withdrawn winner's prize goes to the next, and her answers about it still count" {
  tab = open_phone()
  start_own_sheet(tab, "Ants\nBees\nClay")
  go_to(tab, "Ranking")
  tab.type("Prize places", "1")
  go_to(tab, "Marks")
  mark(tab, "Ants", "9 9 9 9")
  mark_and_prefer(tab, "Bees", "8 8 7 7", "Ants")
  mark_and_prefer(tab, "Clay", "9 9 8 8", "Ants")
  withdraw(tab, "Ants")
  expect read_drift(tab) == "Holding steady | 0 harder | 2 steady | 0 softer"
  expect text_of(tab, ".dot") == "36 | 30 | 34"
  expect read_ranking(tab) == "Before you hand it in | 1 | Clay | 2 | Bees"
  expect text_of(tab, "tr:has(.podium) strong") == "Clay"
  expect text_of(tab, ".summary p, .loose-ends") == "1 second look"
  expect message(tab).ends_with("of 40\n\nWithdrawn\n- Ants\n\nNot compared\n- Clay and Bees\n")
  tap(tab, "Undo")
  expect read_ranking(tab) == "Ready to hand in | 1 | Ants | 2 | Clay | 3 | Bees"
}

test "Ranking lists the withdrawn after the unfinished" {
  tab = open_phone()
  for name in ["Solar Oven", "Soda Volcano"] { withdraw(tab, name) }
  go_to(tab, "Ranking")
  expect text_of(tab, ".unranked strong, .withdrawn strong")
    == "Spaghetti Bridges | Worm Compost | Soda Volcano | Solar Oven"
}

test "a sheet from before withdrawing opens, and has nothing to rank once its only project is out" {
  tab = open_phone()
  reload_with(tab, older_sheets.before_withdrawing)
  expect read_ranking(tab) == "Ready to hand in | 1 | Ants" and tab.is_visible("Copy ranking")
  withdraw(tab, "Ants")
  expect read_ranking(tab) == "Nothing to rank yet" and not tab.is_visible("Copy ranking")
  expect text_of(tab, ".screen h3, .withdrawn strong") == "Withdrawn | Ants"
}

test "a withdrawn project isn't chosen for a question, and may be once it's back" {
  tab = open_phone()
  start_own_sheet(tab, "Ants\nBees\nClay")
  mark(tab, "Ants", "7 7 7 7")
  mark_and_prefer(tab, "Bees", "5 5 5 5", "Ants")
  withdraw(tab, "Bees")
  mark(tab, "Clay", "5 5 5 6")
  expect text_of(tab, ".choice strong") == "Ants | Clay"
  tap(tab, "Not now")
  bring_back(tab, "Bees")
  expect tab.count(css("dialog")) == 0 and loose_ends(tab) == "Compare Clay"
  tap(tab, "Compare Clay")
  expect text_of(tab, ".choice strong") == "Bees | Clay"
}

test "finishing a withdrawn project asks nothing, until it's back" {
  tab = open_phone()
  start_own_sheet(tab, "Ants\nBees")
  mark(tab, "Ants", "7 7 7 7")
  mark(tab, "Bees", "10 10 10")
  withdraw(tab, "Bees")
  change_mark(tab, "Bees", "Interview", "10")
  expect tab.count(css("dialog")) == 0 and row(tab, "Bees") == "10 10 10 10 = Out"
  expect read_ranking(tab) == "Ready to hand in | 1 | Ants" and tab.count(css(".loose-ends")) == 0
  expect last_spreadsheet_row(tab) == "withdrawn,Bees,10,10,10,10,40,"
  bring_back(tab, "Bees")
  expect read_ranking(tab) == "Before you hand it in | 1 | Bees | 2 | Ants"
  expect text_of(tab, ".summary p, .loose-ends .name") == "1 second look | Compare Bees"
}

test "a question closes if another tab withdraws either project, and stays closed" {
  name = each("Moldy Bread Race", "Spaghetti Bridges")
  (one, other) = (open_phone(), open_tab("/"))
  finish_bridges(one, "7 7")
  expect text_of(one, ".choice strong") == "Moldy Bread Race | Spaghetti Bridges"
  withdraw(other, name)
  wait(1s)
  expect one.count(css("dialog")) == 0
  bring_back(other, name)
  wait(1s)
  expect one.count(css("dialog")) == 0 and one.is_visible("12 of 14 finished")
}

test "a withdrawn project's flag stays until the marks agree, but she needn't settle it" {
  name = each("Ants", "Bees")
  tab = open_phone()
  start_own_sheet(tab, "Ants\nBees")
  mark(tab, "Ants", "7 7 7 7")
  mark_and_prefer(tab, "Bees", "7 7 6 6", "Bees")
  withdraw(tab, name)
  expect flagged_rows(tab) == "Ants | Bees" and standing_out(tab, name) == "A I"
  expect read_drift(tab) == "Leaning a little harder | 1 harder | 0 steady | 0 softer"
  expect text_of(tab, ".answers small") == "harder | was 26 to 28"
  go_to(tab, "Ranking")
  expect text_of(tab, ".summary > *")
    == "Ready to hand in | Every project is finished or withdrawn, and there’s nothing to settle."
  expect tab.count(css(".loose-ends, .summary.flagged")) == 0
  expect message(tab).ends_with("- {name}\n\nStill flagged\n- Preferred Bees to Ants\n")
  expect last_spreadsheet_row(tab)?.ends_with(",yes") == true
  bring_back(tab, name)
  expect loose_ends(tab) == "Settle Bees"
  tap(tab, "Undo")
  change_mark(tab, "Bees", "Interview", "9")
  expect tab.count(css(".flag")) == 0
}

test "the other flags still wait, with the numbers that their rows have" {
  tab = open_phone()
  withdraw(tab, "Lemon Battery")
  expect text_of(tab, ".grid .flag") == "2 | 1 | 1 | 2"
  expect text_of(tab, ".loose-ends .flag, .loose-ends .name") == "2 | Settle Bird Feeder Colors"
  go_to(tab, "Ranking")
  expect text_of(tab, ".summary.flagged p").starts_with("1 flag to settle · ")
}
