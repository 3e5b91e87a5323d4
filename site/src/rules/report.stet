// What she hands in: a message to paste, or a spreadsheet. Both say which flags are still up. They
// leave out her words about each project, which she wrote only for herself.
import csv
import ./flags { Preference }
import ./marks { Criterion, top_total }
import ./prizes
import ./ranking
import ./sheet { Project, Sheet }
import ./wording

pub fn message(sheet: Sheet) -> Text {
  var text = "Science fair ranking\n"
  for placing in ranking.placings(sheet) {
    text.add("{wording.place(placing)}. {placing.project.name}, {placing.total} of {top_total}\n")
  }

  text
    + section("Withdrawn", ranking.withdrawn(sheet).map(project => project.name))
    + section("Unfinished, so unranked", ranking.unranked(sheet).map(project => project.name))
    + section(
      "Still flagged",
      flags.raised(sheet).filter_map(flag => flag.preference()).map(stated),
    )
    + section("Not compared", prizes.second_looks(sheet).map(wording.both_names))
}

fn stated(choice: Preference) -> Text { "Preferred {choice.preferred.name} to {choice.other.name}" }

fn section(title: Str, lines: [Text]) -> Text {
  if lines.is_empty() { return "" }
  "\n{title}\n" + lines.map(line => "- {line}\n").join("")
}

pub fn spreadsheet(sheet: Sheet) -> Text {
  var writer = csv.Writer.for_people(',', [:general, :words])
  writer.write_row(
    ["Place", "Project"] + Criterion.all.map(each => Text(each.label)) + ["Total", "Flagged"]
  )
  for placing in ranking.placings(sheet) {
    writer.write_row(cells(sheet, placing.project, "{placing.place}"))
  }

  for project in ranking.unranked(sheet) { writer.write_row(cells(sheet, project, "")) }
  for project in ranking.withdrawn(sheet) { writer.write_row(cells(sheet, project, "withdrawn")) }

  // Without the byte-order mark, Excel misreads accented names.
  "\u{feff}{writer.take_text()}"
}

fn cells(sheet: Sheet, project: Project, place: Str) -> List<Text> {
  is_flagged = flags.raised(sheet).any(flag => flag.pair.has(project.id))
  var row: List<Text> = [place, project.name]
  for criterion in Criterion.all { row.push(cell(project.marks.get(criterion))) }
  row.push(cell(project.marks.total()))
  row.push(if is_flagged { "yes" } else { "" })
  row
}

fn cell(number: Int?) -> Text { number.map(given => "{given}") else "" }
