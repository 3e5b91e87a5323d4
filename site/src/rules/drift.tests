import ./examples { fill, marks_totaling, sheet_of_totals }
import ./sheet { Answer }
import ./wording

// Each answer compares the next project with the first, which has a total of 20.
fn morning(later: [(Int, Answer)]) -> Sheet {
  var sheet = sheet_of_totals([20] + later.map(each => each.0))
  for i, (_, answer) in later { sheet.answer(Pair(1, i + 2), answer) }
  sheet
}

fn headline(sheet: Sheet) -> Text { wording.drift_summary(reading(sheet)).headline }

test "the reading follows whichever way more picks lean, and only warns at a lead of three" {
  (harder, softer, expected) = each(
    (1, 0, "Leaning a little harder"),
    (3, 1, "Leaning a little harder"),
    (3, 0, "You may be marking harder"),
    (1, 2, "Leaning a little softer"),
    (1, 3, "Leaning a little softer"),
    (1, 4, "You may be marking softer"),
    (1, 1, "No clear drift"),
  )
  picks =
    List.filled(harder, (19, Answer.second)) + List.filled_by(softer, i => (20 + i, Answer.first))
  expect headline(morning(picks)) == expected
}

test "falling totals aren't drift if she agrees with them" {
  expect headline(morning([(15, :first), (10, :first)])) == "Holding steady"
}

const both = Pair(1, 2)

fn leans(sheet: Sheet) -> List<Lean> { flags.answered(sheet).filter_map(lean) }

test "a blank with no kept totals, or an answer of too close to call, counts for nothing" {
  var sheet = morning([(19, :second), (19, :too_close)])
  fill(edit sheet, 2, Marks {})
  fill(edit sheet, 2, Marks(5, none, 5, 4))
  expect headline(sheet) == "Too early to tell"
}

test "a pick leans by the totals of her first answer, whatever that was" {
  var sheet = morning([(19, each(Answer.first, Answer.second, Answer.too_close))])
  fill(edit sheet, 2, each(marks_totaling(30), Marks(none, none, none, 0)))
  sheet.answer(both, :second)
  expect leans(sheet) == [:harder]
  sheet.answer(both.swapped(), :second)
  expect leans(sheet) == [:steady]
}

test "a wipe drops only that project's kept totals, and a new pick doesn't keep more" {
  var sheet = morning([(19, :second), (19, :second)])
  fill(edit sheet, 2, Marks {})
  fill(edit sheet, 2, marks_totaling(18))
  for answer in [Answer.first, Answer.second] { sheet.answer(both, answer) }
  for id in 2..=3 { fill(edit sheet, id, marks_totaling(30)) }
  expect leans(sheet) == [:steady, :harder]
}

test "an answer that she gives while a mark is blank keeps no totals" {
  var sheet = sheet_of_totals([20, 19])
  sheet.set_mark(2, :method, none)
  sheet.answer(both, :second)
  sheet.set_mark(2, :method, 10)
  expect leans(sheet) == [:steady]
}

test "a pick says its own kept total first, and is settled if it leans with its flag down" {
  (was, answer, now, expected) = each(
    (19, Answer.second, 19, "was 19 to 20"),
    (19, Answer.second, 21, "was 19 to 20 · settled"),
    (20, Answer.first, 19, "was 20 to 20 · settled"),
    (19, Answer.first, 19, "was 20 to 19"),
    (19, Answer.first, 21, "was 20 to 19"),
    (19, Answer.too_close, 21, ""),
  )
  var sheet = morning([(was, answer)])
  fill(edit sheet, 2, marks_totaling(now))
  expect flags.answered(sheet).filter_map(wording.kept_totals).join("") == expected
}
