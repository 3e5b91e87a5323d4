import ./examples { sheet_of, sheet_of_totals }
import ./marks { Marks }
import ./sheet { Pair }

fn small_fair() -> Sheet {
  var sheet =
    sheet_of([Marks(1, 2, 3, 4), Marks(9, none, 0, 9), Marks(4, 3, 2, 1), Marks(5, 6, 7, 8)])
  sheet.answer(Pair(1, 3), :second)
  sheet.set_note(1, "dad hovered")
  sheet
}

test "the message has the ranking, the unfinished, the flags and the second looks" {
  expect message(small_fair()).lines() == [
    "Science fair ranking",
    "1. P4, 26 of 40",
    "=2. P1, 10 of 40",
    "=2. P3, 10 of 40",
    "",
    "Unfinished, so unranked",
    "- P2",
    "",
    "Still flagged",
    "- Preferred P3 to P1",
    "",
    "Not compared",
    "- P4 and P1",
  ]
}

test "in the spreadsheet, a blank is an empty cell and a zero is a zero" {
  expect csv.rows(spreadsheet(small_fair()), ',').map(row => row.join(",")) == [
    "Place,Project,Question,Method,Analysis,Interview,Total,Flagged",
    "1,P4,5,6,7,8,26,",
    "2,P1,1,2,3,4,10,yes",
    "2,P3,4,3,2,1,10,yes",
    ",P2,9,,0,9,,",
  ]
}

test "a name can't run as a formula, or spill into the next cell" {
  var sheet = Sheet()
  sheet.add(`=1+1, "really"`)
  expect csv.rows(spreadsheet(sheet), ',')[1][1] == `'=1+1, "really"`
}

test "every flag is handed in, and no answer that her marks agree with" {
  var sheet = sheet_of_totals([40, 30, 20, 10, 5])
  sheet.answer(Pair(1, 2), :second)
  sheet.answer(Pair(2, 3), :first)
  sheet.answer(Pair(4, 5), :second)
  expect message(sheet).ends_with(
    "\nStill flagged\n- Preferred P2 to P1\n- Preferred P5 to P4\n"
      + "\nNot compared\n- P3 and P4\n"
  )
  expect csv.rows(spreadsheet(sheet), ',').map(row => row[7])
    == ["Flagged", "yes", "yes", "", "yes", "yes"]
}

test "a flag's line names her pick first, even if that's the earlier project" {
  var sheet = sheet_of_totals([10, 30])
  sheet.answer(Pair(1, 2), :first)
  expect message(sheet).ends_with("\nStill flagged\n- Preferred P1 to P2\n")
}

test "a settled sheet's message is just the ranking" {
  var sheet = sheet_of_totals([0, 30])
  sheet.answer(Pair(1, 2), :second)
  expect message(sheet) == "Science fair ranking\n1. P2, 30 of 40\n2. P1, 0 of 40\n"
}

test "nothing that she hands in depends on her words" (words: Text) {
  var sheet = small_fair()
  for id in 1..=4 { sheet.set_note(id, words) }
  expect message(sheet) == message(small_fair())
  expect spreadsheet(sheet) == spreadsheet(small_fair())
}

test "the withdrawn follow the ranking in the message, and end the spreadsheet, by their rows" {
  var sheet = sheet_of([Marks(0, none, 2, 3), Marks(9, 9, 9, 9), Marks {}, Marks(5, 6, 7, 8)])
  for id in [2, 1] { sheet.set_withdrawn(id, true) }
  expect message(sheet)
    == "Science fair ranking\n1. P4, 26 of 40\n"
      + "\nWithdrawn\n- P1\n- P2\n"
      + "\nUnfinished, so unranked\n- P3\n"
  expect spreadsheet(sheet).lines()[1..]
    == ["1,P4,5,6,7,8,26,", ",P3,,,,,,", "withdrawn,P1,0,,2,3,,", "withdrawn,P2,9,9,9,9,36,"]
}
