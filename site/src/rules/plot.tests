import ./examples { sheet_of, sheet_of_totals }
import ./marks { Marks }

fn spots(sheet: Sheet) -> List<(Id, Int, Int)> {
  of(sheet)?.dots.map(dot => (dot.id, dot.x, dot.y)) else []
}

test "dots go across in the order of finishing, with higher totals nearer the top" {
  var sheet = sheet_of([Marks(5, 5, 5, none), Marks(10, 10, 5, 5), Marks(1, 2, 3, 4), Marks {}])
  sheet.set_mark(1, :interview, 5)
  expect spots(sheet) == [(2, 44, 24), (3, 193, 152), (1, 342, 88)]
}

test "a lone project is in the middle, and with none there's no chart" {
  expect spots(sheet_of_totals([12])) == [(1, 193, 88)]
  expect of(Sheet()) is none
}

test "a long morning makes the chart wider, and doesn't crowd its dots" {
  across = spots(sheet_of_totals(List.filled(40, 20))).map(spot => spot.1)
  expect across[1] - across[0] == 25
}
