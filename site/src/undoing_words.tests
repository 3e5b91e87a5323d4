// One Undo never takes back words from two visits to the keypad.
import random
import test_tabs { BrowserTab, css }
import ./judge { cell, mark, row, start_own_sheet, tap }
import ./phone { open_phone }

with test_tabs

const field = "Words to remember it by"

fn visit(tab: BrowserTab, name: Str) { tap(tab, cell(name, "Question")) }

test "Undo gives back the words from her last visit, whether she added to them or deleted them" {
  tab = open_phone()
  start_own_sheet(tab, "Ants\nBees")
  mark(tab, "Ants", "7 7 7 7")
  tab.type(field, "six tanks")
  for slip in ["six tanksx", ""] {
    tap(tab, "Close")
    visit(tab, "Ants")
    tab.type(field, slip)
    tap(tab, "Undo")
    expect tab.value(field) == "six tanks"
  }

  tap(tab, "Undo")
  expect tab.value(field) == "" and row(tab, "Ants") == "7 7 7 7 = 28"
}

type Move = tap_cell | tap_name | next | close | escape | undo

test "however she comes and goes, Undo gives back the words as they were when that run began" {
  set_time_limit(120s)
  var rng = random.new(u64(each(1..=4)))
  names = ["Ants", "Bees"]
  tab = open_phone()
  start_own_sheet(tab, names.join("\n"))
  tab.reload()  // This leaves nothing to undo.
  var words: List<Text> = ["", ""], history = List<List<Text>>()
  var open_on: Int? = none, is_in_a_run = false
  for step in 0..80 {
    (was_on, chosen) = (open_on, rng.below(2))
    match (Move.all[rng.below(Move.all.size)], was_on) {
      (:undo, _) => if history.pop() is some(before) {
        tap(tab, "Undo")
        (words, is_in_a_run) = (before, false)
      }
      (:next, some(at)) => {
        tap(tab, "Next: {names[1 - at]}")
        open_on = 1 - at
      }
      (:close, some(_)) => {
        tap(tab, "Close")
        open_on = none
      }
      (:escape, some(_)) => {
        tab.press_in(field, "escape")
        open_on = none
      }
      (:tap_name, _) => {
        tap(tab, css(".project strong", text: names[chosen]))
        open_on = chosen
      }
      else => {
        tap(tab, cell(names[chosen], "Method"))
        open_on = chosen
      }
    }

    if open_on != was_on { is_in_a_run = false }
    if open_on is some(at) and rng.below(2) == 0 {
      if not is_in_a_run { history.push(words) }
      (words[at], is_in_a_run) = ("word {step}", true)
      tab.type(field, words[at])
    }

    expect tab.texts(css(".project")) == [0, 1].map(at => Text("{names[at]} {words[at]}".trim()))
    expect tab.is_disabled("Undo") == history.is_empty()
  }
}
