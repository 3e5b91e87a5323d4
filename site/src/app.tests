import test_tabs { css, open_tab, wait }
import ./judge { adjust, flagged_rows, go_to, prefer, press_keys, standing_out, tap, text_of }
import ./phone { open_phone }

with test_tabs

test "the README's example runs as it's shown" {
  tab = open_phone()
  tap(tab, "Start my own")
  tab.type("One name on each line", "Ants\nBees")
  for step in ["Add 2 projects", "Mark Ants"] { tap(tab, step) }
  press_keys(tab, "7 7 7 7")
  tap(tab, "Next: Bees")
  press_keys(tab, "7 7 6 6")
  expect tab.is_visible("Which was really stronger?")
  prefer(tab, "Bees")
  expect text_of(tab, ".verdict hgroup > *")
    == "Your marks disagree | You preferred Bees, but it trails 26 to 28."
  expect flagged_rows(tab) == "Ants | Bees" and standing_out(tab, "Bees") == "A I"
  adjust(tab, "Bees", "Interview 6", "9")
  expect tab.is_visible("Your marks agree") and flagged_rows(tab) == ""
  for step in ["Done", "Close"] { tap(tab, step) }
  go_to(tab, "Drift")
  expect tab.is_visible("Leaning a little harder")
  go_to(tab, "Ranking")
  expect tab.is_visible("Ready to hand in")
  tap(tab, "Copy ranking")
  expect tab.copied() == "Science fair ranking\n1. Bees, 29 of 40\n2. Ants, 28 of 40\n"
}

test "the grid totals the finished projects, and only those" {
  tab = open_tab("/")
  expect tab.texts(css(".grid .total")).join(" ") == "30 33 24 27 37 18 31 22 26 20 32 – – –"
  expect tab.is_visible("11 of 14 finished")
}

test "both rows of a flag are flagged, and the criteria where they differ stand out" {
  tab = open_tab("/")
  expect tab.texts(css("tr:has(.flag) strong"))
    == ["Paper Plane Wings", "Lemon Battery", "Ice-Melt Salts", "Bird Feeder Colors"]
  expect tab.texts(css(".grid .disputed")).join(" ") == "7 9 8 6 6 7 8 7"
}

test "the guide opens from the menu" {
  tab = open_phone()
  for step in ["Menu", "How it works"] { tap(tab, step) }
  expect text_of(tab, "dialog b") == "Mark it. | Compare it. | Settle it."
  tap(tab, "Got it")
  expect tab.count(css("dialog")) == 0
}

test "nothing but a key changes a mark: not answers, words, other screens, time or a reload" {
  tab = open_phone()
  before = text_of(tab, ".grid .mark")
  for step in [
    "Settle the flag on Lemon Battery",
    "Pick this one",
    "Pick this one",
    "Keep the flag for now",
    "Mark Spaghetti Bridges",
  ] {
    tap(tab, step)
  }

  tab.type("Words to remember it by", "7")
  tab.press("enter")
  for step in ["Next: Solar Oven", "Close"] { tap(tab, step) }
  for screen in ["Drift", "Ranking"] { go_to(tab, screen) }
  wait(3h)
  tab.reload()
  expect tab.count(css(".grid .mark")) == 56 and text_of(tab, ".grid .mark") == before
}

test "random taps never break the page" {
  set_time_limit(120s)
  tab = open_phone()
  tab.run_random_steps(150)
}
