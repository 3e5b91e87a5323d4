// Random mornings on the page itself, where what it shows is compared with the plain model.
import random
import test_tabs { BrowserTab, css }
import ./judge {
  bring_back, change_mark, go_to, is_flagged, prefer, standing_out, start_own_sheet, tap, wipe,
  withdraw,
}
import ./phone { open_phone }
import ./rules/marks { Criterion }
import ./rules/model { LowMark, Model, Row }

with test_tabs

const names: List<Text> = ["Yeast", "Kites", "Rust", "Ants"]

// What she does if a key brings up the question.
type Reply = earlier | later | not_now

type Move =
  | key(Row, Criterion, LowMark?, Reply)
  | fill(Row, LowMark, Reply)
  | wipe(Row)
  | withdraw_or_bring_back(Row)
  | undo
  | reload

// A move on the page is slow, so these are a few long mornings and not hundreds of short ones.
fn morning(seed: Int) -> List<Move> {
  var rng = random.new(u64(seed))
  List.filled_by(30, _ => {
    (row, criterion, mark) = (rng.below(4), Criterion.all[rng.below(4)], rng.below(3))
    reply = Reply.all[rng.below(3)]
    match rng.below(15) {
      0..=4 => Move.key(row, criterion, mark, reply)
      5 => Move.key(row, criterion, none, reply)
      6..=8 => Move.fill(row, mark, reply)
      9..=10 => Move.undo
      11 => Move.wipe(row)
      12..=13 => Move.withdraw_or_bring_back(row)
      else => Move.reload
    }
  })
}

// What the page should have now, and what each Undo should bring back.
type Expected { now: Model = Model {}, history: List<Model> = [] }

fn press(
  tab: BrowserTab,
  edit expected: Expected,
  row: Row,
  criterion: Criterion,
  mark: Int?,
  reply: Reply,
) {
  before = copy expected.now.marks[row][Int(criterion)]
  if before is none and mark is none { return }
  change_mark(tab, names[row], criterion.label, mark.map(given => "{given}") else "Blank")
  if before != mark { expected.history.push(expected.now) }
  expected.now.set(row, criterion, mark)
  if before is none and expected.now.unanswered_rival(row) is some(rival) {
    expect tab.texts(css(".choice strong")) == [names[rival], names[row]]
    if reply == :not_now {
      tap(tab, "Not now")
    } else {
      (pick, other) = if reply == :earlier { (rival, row) } else { (row, rival) }
      prefer(tab, names[pick])
      expected.history.push(expected.now)
      expected.now.prefer(pick, other)
      tap(
        tab,
        if expected.now.flagged().has((rival, row)) { "Keep the flag for now" } else { "Done" },
      )
    }
  }

  tap(tab, "Close")
}

fn figure(number: Int?) -> Text { number.map(given => "{given}") else "–" }

fn expect_grid(tab: BrowserTab, now: Model) {
  for row, name in names {
    total = if now.is_out[row] { Text("Out") } else { figure(now.total(row)) }
    expect judge.row(tab, name) == "{now.marks[row].map(figure).join(" ")} = {total}"
    pairs = now.flagged().filter(((earlier, later)) => earlier == row or later == row)
    expect is_flagged(tab, name) == not pairs.is_empty()
    differing = Criterion.all.filter(criterion => pairs.any(((earlier, later)) => {
      (ours, theirs) = (now.marks[earlier][Int(criterion)], now.marks[later][Int(criterion)])
      ours is not none and theirs is not none and ours != theirs
    }))

    expect standing_out(tab, name) == differing.map(each => each.short_label).join(" ")
  }

  to_settle = now.flagged().filter(pair => not now.is_out[pair.0] and not now.is_out[pair.1])
  expect tab.texts(css(".loose-ends .name"))
    == now.put_off().map(pair => "Compare {names[pair.1]}")
      + to_settle.map(pair => "Settle {names[pair.1]}")
}

test "the questions, the grid, the ranking and Drift agree with the model" {
  set_time_limit(120s)
  moves = morning(each(1..=6))
  tab = open_phone()
  start_own_sheet(tab, names.join("\n"))
  tab.reload()  // This leaves nothing to undo.
  var expected = Expected {}
  for move in moves {
    match move {
      :key(row, criterion, mark, then) => press(tab, edit expected, row, criterion, mark, then)
      :fill(row, mark, then) => for criterion in Criterion.all {
        press(tab, edit expected, row, criterion, mark, then)
      }
      :wipe(row) => for criterion in Criterion.all {
        press(tab, edit expected, row, criterion, none, :not_now)
      }
      :withdraw_or_bring_back(row) => {
        if expected.now.is_out[row] {
          bring_back(tab, names[row])
        } else {
          withdraw(tab, names[row])
        }

        expected.history.push(expected.now)
        expected.now.is_out[row] = not expected.now.is_out[row]
      }
      :undo => if expected.history.pop() is some(before) {
        tap(tab, "Undo")
        expected.now = before
      }
      :reload => {
        tab.reload()
        expected.history.clear()
      }
    }

    expect_grid(tab, expected.now)
    expect tab.is_disabled("Undo") == expected.history.is_empty()
  }

  go_to(tab, "Ranking")
  expect tab.texts(css(".ranked strong")) == expected.now.places().map(each => names[each.1])
  expect tab.texts(css(".second-looks li"))
    == expected.now.second_looks().map(rows => "{names[rows.0]} and {names[rows.1]}")
  go_to(tab, "Drift")
  expect tab.texts(css(".answers .lean"))
    == expected.now.leans().reversed().map(lean => Text(lean.name))
}
