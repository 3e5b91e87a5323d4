import ./examples { fill, marks_totaling, sheet_of, sheet_of_totals }
import ./marks { Marks }

fn rival(sheet: Sheet, id: Id) -> Id? { question_for(sheet, id)?.earlier }

fn waiting_ids(sheet: Sheet) -> List<(Id, Id)> {
  waiting(sheet).map(pair => (pair.earlier, pair.later))
}

test "a project is set beside the nearest earlier total, above or below" {
  expect rival(sheet_of_totals([10, 30, 22, 25]), 4) == 3
  expect rival(sheet_of_totals([10, 30, 22, 27]), 4) == 2
}

test "the first project has nothing to be compared with, and a later one is never chosen" {
  sheet = sheet_of_totals([10, 30, 30])
  expect rival(sheet, 1) is none
  expect rival(sheet, 2) == 1
}

test "of two that are equally near, the one that was finished first is chosen" {
  var sheet = sheet_of([Marks {}, marks_totaling(22), Marks {}])
  fill(edit sheet, 1, marks_totaling(18))
  fill(edit sheet, 3, marks_totaling(20))
  expect rival(sheet, 3) == 2
}

test "an unfinished project is neither asked about nor chosen" {
  var sheet = sheet_of([marks_totaling(5), Marks(10, 10, 10, 0), marks_totaling(30)])
  sheet.set_mark(2, :interview, none)
  expect rival(sheet, 2) is none
  expect rival(sheet, 3) == 1
}

test "a question waits until it's answered, and follows the marks meanwhile" {
  var sheet = sheet_of_totals([10, 30, 28])
  sheet.answer(Pair(1, 2), :second)
  expect waiting_ids(sheet) == [(2, 3)]
  fill(edit sheet, 3, marks_totaling(12))
  expect waiting_ids(sheet) == [(1, 3)]
  sheet.answer(Pair(1, 3), :too_close)
  expect waiting(sheet).is_empty() and rival(sheet, 3) is none
}
