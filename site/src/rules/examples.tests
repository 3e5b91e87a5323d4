// Sheets for the tests of the rules.
import ./marks { Criterion, Marks }
import ./sheet { Id, Sheet }

pub fn fill(edit sheet: Sheet, id: Id, marks: Marks) {
  for criterion in Criterion.all { sheet.set_mark(id, criterion, marks.get(criterion)) }
}

// The projects are marked in order. Their ids are 1, 2 and so on, and their names are P1, P2.
pub fn sheet_of(rows: [Marks]) -> Sheet {
  var sheet = Sheet()
  for i, marks in rows {
    id = sheet.add("P{i + 1}")
    fill(edit sheet, id, marks)
  }

  sheet
}

// Finished projects with these totals, in this order.
pub fn sheet_of_totals(totals: [Int]) -> Sheet { sheet_of(totals.map(marks_totaling)) }

pub fn marks_totaling(total: Int) -> Marks {
  Marks((total + 3) / 4, (total + 2) / 4, (total + 1) / 4, total / 4)
}
