// A made-up morning for a first visit. Its judge is at her twelfth poster, and has grown harder.
import ./flags { Stronger }
import ./marks { Criterion, Marks }
import ./questions
import ./sheet { Sheet }

pub const morning = judge_the_morning()

// A sheet is the sample for as long as it has these projects, whatever marks she gives them.
pub fn has_names(names: List<Text>) -> Bool { names == morning.names() }

// Whether replacing this sheet would lose anything that she has entered.
pub fn has_her_work(sheet: Sheet) -> Bool {
  if sheet.projects.is_empty() { return false }

  // Kept totals aren't compared, since a sample that was saved before they existed has none.
  sheet.projects != morning.projects
    or sheet.answers != morning.answers
    or sheet.prize_places != morning.prize_places
}

fn judge_the_morning() -> Sheet {
  var sheet = Sheet()
  visit(edit sheet, "Moldy Bread Race", "ten bags, smelly cooler", Marks(8, 7, 7, 8))
  visit(edit sheet, "Paper Plane Wings", "200 throws, neat graphs", Marks(7, 9, 8, 9), :later)
  visit(edit sheet, "Plants and Music", "one fern per playlist", Marks(6, 5, 5, 8), :earlier)
  visit(edit sheet, "Lemon Battery", "lit the LED, dad hovered", Marks(6, 8, 7, 6), :earlier)
  visit(edit sheet, "Creek Microplastics", "built her own sieve", Marks(10, 9, 9, 9), :later)
  visit(edit sheet, "Soda Volcano", "great show, no test", Marks(4, 4, 3, 7), :earlier)
  visit(edit sheet, "Sunscreen Beads", "cheapest brand won", Marks(8, 8, 8, 7), :later)
  visit(edit sheet, "Gum and Memory", "tested six cousins", Marks(6, 5, 5, 6), :earlier)
  visit(edit sheet, "Ice-Melt Salts", "freezer log, beet juice", Marks(6, 6, 7, 7), :later)
  visit(edit sheet, "Magnet Train", "worked once, shy twins", Marks(5, 5, 4, 6), :later)
  visit(edit sheet, "Bird Feeder Colors", "30 dawns, knew his bias", Marks(8, 7, 8, 9), :later)
  visit(edit sheet, "Spaghetti Bridges", "held a bucket of sand", Marks(7, 8, none, none))
  visit(edit sheet, "Solar Oven", "", Marks {})
  visit(edit sheet, "Worm Compost", "", Marks {})
  sheet
}

// This does what a judge does at a poster, so the sample is a sheet that could really come about.
fn visit(edit sheet: Sheet, name: Str, note: Str, marks: Marks, stronger: Stronger? = none) {
  id = sheet.add(name)
  sheet.set_note(id, note)
  for criterion in Criterion.all { sheet.set_mark(id, criterion, marks.get(criterion)) }
  if (questions.question_for(sheet, id), stronger) is (some(pair), some(answer)) {
    sheet.answer(pair.unordered(), answer.unordered())
  }
}
