import ./examples { fill, sheet_of }

fn turns(sheet: Sheet) -> List<Int?> { sheet.projects.map((_, project) => project.turn) }

test "turns follow the order of finishing, and not of the rows" {
  var sheet = sheet_of([Marks(5, 5, 5, none), Marks {}, Marks(1, 2, 3, 4)])
  sheet.set_mark(1, :interview, 0)
  expect turns(sheet) == [2, none, 1]
}

test "a project takes the last turn when it's wiped and marked again" {
  var sheet = sheet_of([Marks(5, 5, 5, 5), Marks(6, 6, 6, 6)])
  fill(edit sheet, 1, Marks {})
  expect turns(sheet) == [none, 2]
  fill(edit sheet, 1, Marks(7, 7, 7, 7))
  expect turns(sheet) == [3, 2]
}

test "removing a project keeps the others in order, and its id isn't used again" {
  var sheet = sheet_of([Marks {}, Marks {}, Marks {}])
  sheet.remove(1)
  sheet.add("Late entry")
  expect sheet.projects.keys() == [2, 3, 4]
}

test "a change to a project that has gone does nothing" {
  var sheet = Sheet()
  sheet.set_mark(1, :method, 5)
  sheet.rename(1, "Ghost")
  sheet.set_note(1, "never there")
  sheet.set_withdrawn(1, true)
  expect sheet == Sheet()
}

test "a sheet reads back as it was saved" (rows: List<Marks>) {
  sheet = sheet_of(rows)
  expect json.try_decode<Sheet>(json.encode(sheet)) == sheet
}

test "an answer is saved as it was named, and its totals in order, both as earlier and later" {
  var sheet = sheet_of([Marks(5, 5, 5, 5), Marks(6, 6, 6, 6)])
  (answer, word) = each((Answer.first, "earlier"), (Answer.second, "later"))
  sheet.answer(Pair(2, 1), answer)
  expect json.encode(sheet).contains(
    `"answers":[[{"earlier":2,"later":1},"`
      + word
      + `"]],`
      + `"kept_totals":[[{"earlier":1,"later":2},{"earlier":20,"later":24}]]`
  )
}

test "a saved sheet in which two projects share a turn is refused" {
  saved = json.encode(sheet_of([Marks(5, 5, 5, 5), Marks(6, 6, 6, 6)]))
  expect json.try_decode<Sheet>(saved) is not none
  expect json.try_decode<Sheet>(saved.replace(`"turn":2`, `"turn":1`)) is none
}

test "a saved sheet with too many prize places, or totals kept for no answer, is refused" {
  var sheet = sheet_of([Marks(5, 5, 5, 5), Marks(6, 6, 6, 6)])
  sheet.answer(Pair(1, 2), :second)
  saved = json.encode(sheet)
  expect json.try_decode<Sheet>(saved) == sheet
  (part, damaged) =
    each((`"prize_places":3`, `"prize_places":11`), (`[{"earlier":1,"later":2},"later"]`, ""))
  expect json.try_decode<Sheet>(saved.replace(part, damaged)) is none
}
