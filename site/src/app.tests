import test_tabs { css, open_tab, wait }
import ./judge { go_to, tap, text_of }
import ./phone { open_phone }

with test_tabs

test "the grid totals the finished projects, and only those" {
  tab = open_tab("/")
  expect tab.texts(css(".grid .total")).join(" ") == "30 33 24 27 37 18 31 22 26 20 32 – – –"
  expect tab.is_visible("11 of 14 finished")
}

test "both rows of a flag are flagged, and the criteria where they differ stand out" {
  tab = open_tab("/")
  expect tab.texts(css("tr:has(.flag) strong"))
    == ["Paper Plane Wings", "Lemon Battery", "Ice-Melt Salts", "Bird Feeder Colors"]
  expect tab.texts(css(".grid .disputed")).join(" ") == "7 9 8 6 6 7 8 7"
}

test "the guide opens from the menu" {
  tab = open_phone()
  for step in ["Menu", "How it works"] { tap(tab, step) }
  expect text_of(tab, "dialog b") == "Mark it. | Compare it. | Settle it."
  tap(tab, "Got it")
  expect tab.count(css("dialog")) == 0
}

test "nothing but a key changes a mark: not answers, words, other screens, time or a reload" {
  tab = open_phone()
  before = text_of(tab, ".grid .mark")
  for step in [
    "Settle the flag on Lemon Battery",
    "Pick this one",
    "Pick this one",
    "Keep the flag for now",
    "Mark Spaghetti Bridges",
  ] {
    tap(tab, step)
  }

  tab.type("Words to remember it by", "7")
  tab.press("enter")
  for step in ["Next: Solar Oven", "Close"] { tap(tab, step) }
  for screen in ["Drift", "Ranking"] { go_to(tab, screen) }
  wait(3h)
  tab.reload()
  expect tab.count(css(".grid .mark")) == 56 and text_of(tab, ".grid .mark") == before
}

test "random taps never break the page" {
  set_time_limit(120s)
  tab = open_phone()
  tab.run_random_steps(150)
}
