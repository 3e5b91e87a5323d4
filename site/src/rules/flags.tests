import json
import ./examples { sheet_of, sheet_of_totals }
import ./marks { Mark, Marks }

const both = Pair(1, 2)

fn is_flagged(earlier: Int, later: Int, answer: Answer) -> Bool {
  var sheet = sheet_of_totals([earlier, later])
  sheet.answer(both, answer)
  raised(sheet).size == 1
}

test "an answer is flagged unless her choice has the higher total" {
  expect not is_flagged(21, 20, :first) and is_flagged(21, 20, :second)
  expect is_flagged(20, 21, :first) and not is_flagged(20, 21, :second)
}

test "a tie contradicts either choice" {
  expect is_flagged(20, 20, :first) and is_flagged(20, 20, :second)
}

test "too close to call prefers neither, so it's never flagged" {
  expect not is_flagged(20, each(5, 20, 35), :too_close)
}

test "a flag goes and comes back as the marks change" {
  var sheet = sheet_of([Marks(5, 5, 5, 5), Marks(5, 5, 5, 4)])
  sheet.answer(both, :second)
  for (mark, flags) in [(5, 1), (6, 0), (5, 1)] {
    sheet.set_mark(2, :interview, Mark.of(mark))
    expect raised(sheet).size == flags
  }
}

test "blanking the other project's mark doesn't settle a flag" {
  var sheet = sheet_of_totals([21, 20])
  sheet.answer(both, :second)
  sheet.set_mark(1, :method, none)
  expect raised(sheet).size == 1
}

test "a removed project takes only its own flags with it" {
  var sheet = sheet_of_totals([20, 20, 20])
  sheet.answer(both, :second)
  sheet.answer(Pair(1, 3), :second)
  sheet.remove(2)
  expect raised(sheet).map(flag => flag.later.id) == [3]
}

test "two projects have one answer, whichever way round they're named" {
  var sheet = sheet_of_totals([21, 20])
  sheet.answer(both, :second)
  sheet.answer(Pair(2, 1), :too_close)
  expect answered(sheet).size == 1 and raised(sheet).size == 1
  sheet.answer(Pair(2, 1), :second)
  expect answered(sheet).size == 1 and raised(sheet).is_empty()
}

test "a sheet that was saved with an answer each way round opens, and one of them counts" {
  (first, second, pick) =
    each(("later", "later", 2), ("later", "too_close", 2), ("too_close", "later", 1))
  answers = json.fill(`[[{"earlier":1,"later":2},?],[{"earlier":2,"later":1},?]]`, first, second)
  saved = json.encode(sheet_of_totals([20, 20])).replace(`"answers":[]`, `"answers":` + answers)
  var sheet = json.decode<Sheet>(saved)
  expect answered(sheet).map(each => each.preference()?.preferred.id) == [pick]
  for (answer, new_pick) in [(Answer.first, 1), (Answer.second, 2)] {
    sheet.answer(both, answer)
    expect answered(sheet).map(each => each.preference()?.preferred.id) == [new_pick]
  }
}
