import test_tabs { BrowserTab, css }
import ../judge {
  adjust, change_mark, finish_bridges, is_flagged, loose_ends, prefer, row, tap, text_of,
}
import ../phone { open_phone }

with test_tabs

fn detail(tab: BrowserTab) -> Text { text_of(tab, ".verdict hgroup p") }

test "a flag stays through a tie, and goes when her pick leads" {
  tab = open_phone()
  tap(tab, css(".loose-ends .name", text: "Settle Ice-Melt Salts"))
  adjust(tab, "Ice-Melt Salts", "Method 6", "7")
  expect detail(tab) == "You preferred Ice-Melt Salts, but they’re tied at 27."
  expect text_of(tab, ".verdict [aria-pressed=true]") == "Method 7 | 7"
  adjust(tab, "Lemon Battery", "Analysis 7", "6")
  expect detail(tab) == "You preferred Ice-Melt Salts, and it leads 27 to 26."
  tap(tab, "Done")
  expect loose_ends(tab) == "Settle Bird Feeder Colors"
  expect row(tab, "Ice-Melt Salts") == "6 7 7 7 = 27"
  expect row(tab, "Lemon Battery") == "6 8 6 6 = 26"
}

test "changing her mind settles a flag without changing a mark" {
  tab = open_phone()
  tap(tab, "Settle the flag on Paper Plane Wings")
  tap(tab, "Pick this one")
  expect detail(tab) == "You preferred Paper Plane Wings, and it leads 33 to 32."
  tap(tab, "Done")
  expect loose_ends(tab) == "Settle Ice-Melt Salts"
}

test "blanking the other project's mark leaves the flag up" {
  tab = open_phone()
  tap(tab, "Settle the flag on Lemon Battery")
  adjust(tab, "Lemon Battery", "Method 8", "Blank")
  expect detail(tab) == "You preferred Ice-Melt Salts, but it can’t lead until both are finished."
  expect text_of(tab, ".verdict .disputed") == "Interview 6 | Interview 7"
}

test "a later change of marks raises a flag on an answer that used to agree" {
  tab = open_phone()
  change_mark(tab, "Creek Microplastics", "Question", "7")
  expect not is_flagged(tab, "Creek Microplastics")
  change_mark(tab, "Creek Microplastics", "Question", "6")
  expect is_flagged(tab, "Creek Microplastics")
  expect text_of(tab, "tr:has(#project-2) .flag span") == "1,3"
  tap(tab, "Close")
  expect text_of(tab, ".loose-ends .flag, .loose-ends .name")
    == "1 | Settle Creek Microplastics | 2 | Settle Ice-Melt Salts | 3 | Settle Bird Feeder Colors"
}

test "a question that she leaves, in any way, waits for her" {
  way_out = each("button", "escape", "reload")
  tab = open_phone()
  finish_bridges(tab, "7 7")
  match way_out {
    "button" => tap(tab, "Not now")
    "escape" => tab.press("escape")
    else => tab.reload()
  }

  if way_out != "reload" { tap(tab, "Close") }
  tap(tab, "Compare Spaghetti Bridges")
  prefer(tab, "Moldy Bread Race")
  tap(tab, "Done")
  expect loose_ends(tab) == "Settle Ice-Melt Salts | Settle Bird Feeder Colors"
}

test "each flag at the bottom of the screen opens its own pair" {
  (name, rival) =
    each(("Ice-Melt Salts", "Lemon Battery"), ("Bird Feeder Colors", "Paper Plane Wings"))
  tab = open_phone()
  tap(tab, css(".loose-ends .name", text: "Settle {name}"))
  expect text_of(tab, ".score-card strong") == "{rival} | {name}"
}
