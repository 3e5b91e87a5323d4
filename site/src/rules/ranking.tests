import ./examples { sheet_of, sheet_of_totals }
import ./marks { Marks }

fn places(sheet: Sheet) -> List<(Int, Int, Bool)> {
  placings(sheet).map(placing => (placing.project.id, placing.place, placing.is_tied))
}

test "equal totals share a place, and the next place is skipped" {
  expect places(sheet_of_totals([20, 30, 10, 20]))
    == [(2, 1, false), (1, 2, true), (4, 2, true), (3, 4, false)]
}

test "four zeros are ranked, and three tens aren't" {
  sheet = sheet_of([Marks(10, 10, 10, none), Marks(0, 0, 0, 0)])
  expect places(sheet) == [(2, 1, false)]
  expect unranked(sheet).map(project => project.id) == [1]
}

test "an empty sheet has an empty ranking" { expect placings(Sheet()).is_empty() }

test "those below a withdrawn project move up, and it ties with nobody" {
  var sheet = sheet_of_totals([20, 30, 10, 20])
  for id in [4, 2] { sheet.set_withdrawn(id, true) }
  expect places(sheet) == [(1, 1, false), (3, 2, false)]
  expect unranked(sheet).is_empty() and withdrawn(sheet).map(project => project.id) == [2, 4]
}
