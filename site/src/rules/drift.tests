import ./examples { sheet_of_totals }
import ./sheet { Answer, Pair }
import ./wording

// Each answer compares the next project with the first, which has a total of 20.
fn morning(later: [(Int, Answer)]) -> Sheet {
  var sheet = sheet_of_totals([20] + later.map(each => each.0))
  for i, (_, answer) in later { sheet.answer(Pair { earlier: 1, later: i + 2 }, answer) }
  sheet
}

fn headline(sheet: Sheet) -> Text { wording.drift_summary(reading(sheet)).headline }

test "the reading follows whichever way more flags point" {
  expect headline(morning([(19, :later)])) == "You may be marking harder"
  expect headline(morning([(21, :earlier), (20, :earlier), (19, :later)]))
    == "You may be marking softer"
  expect headline(morning([(21, :earlier), (19, :later)])) == "No clear drift"
}

test "falling totals aren't drift if she agrees with them" {
  expect headline(morning([(15, :earlier), (10, :earlier)])) == "Holding steady"
}

test "a blank, or an answer of too close to call, counts for nothing" {
  var sheet = morning([(19, :later), (19, :too_close)])
  sheet.set_mark(2, :method, none)
  expect headline(sheet) == "Too early to tell"
}
