// The sheet that the page shows, and the commands that change it.
import ../rules/flags { Stronger }
import ../rules/marks { Mark }
import ../rules/questions
import ../rules/sample
import ../rules/sheet { Cell, Id, OrderedPair, PrizePlaces, Sheet }
import ./history { Step }
import ./saving

pub live current = saving.current
pub live names = @current.names()
pub live is_sample = sample.has_names(@names)
pub live open_flags = flags.raised(@current)
pub live to_settle = flags.to_settle(@current)
pub live waiting = questions.waiting(@current)

fn name_of(id: Id) -> Text { @current.projects.get(id)?.name else "a project" }

pub fn set_mark(cell: Cell, mark: Mark?) {
  label = "the {cell.criterion.label} mark for {name_of(cell.id)}"
  (id, criterion) = (cell.id, cell.criterion)
  change(label, it => {
    claim if (old it).projects.has(id) { it.mark_at(Cell { id, criterion }) == mark }
    claim every other: Cell {
      other == Cell { id, criterion } or it.mark_at(other) == (old it).mark_at(other)
    }

    it.set_mark(id, criterion, mark)
  }, cell: cell)
}

pub fn set_note(id: Id, note: Str) {
  // A phone's keyboard can report input that changes nothing, which mustn't begin a run.
  if @current.projects.get(id)?.note == note { return }
  if history.typing_about == id { keep_typing(id, note) } else { start_typing(id, note) }
}

fn start_typing(id: Id, note: Str) {
  change("your words about {name_of(id)}", it => {
    claim it.keeps_marks_of(old it)

    it.set_note(id, note)
  })

  history.begin_typing(id)
}

// Undo takes this back together with the start of the run.
fn keep_typing(id: Id, note: Str) {
  saving.save(it => {
    claim it.keeps_marks_of(old it)

    it.set_note(id, note)
  })
}

pub fn rename(id: Id, name: Str) {
  change("renaming {name_of(id)}", it => {
    claim it.keeps_marks_of(old it)

    it.rename(id, name)
  })
}

pub fn set_withdrawn(id: Id, is_withdrawn: Bool) {
  change("{if is_withdrawn { "withdrawing" } else { "bringing back" }} {name_of(id)}", it => {
    claim it.keeps_marks_of(old it)

    it.set_withdrawn(id, is_withdrawn)
  })
}

pub fn answer(pair: OrderedPair, stronger: Stronger) {
  change("your answer about {name_of(pair.later)}", it => {
    claim it.keeps_marks_of(old it)

    it.answer(pair.unordered(), stronger.unordered())
  })
}

pub fn set_prize_places(places: PrizePlaces) {
  change("the number of prize places", it => {
    claim it.keeps_marks_of(old it)

    it.set_prize_places(places)
  })
}

pub fn add(new_names: [Text]) {
  change("adding {new_names.size.with_noun("project", "projects")}", it => {
    claim it.keeps_marks_of(old it)

    for name in new_names { it.add(name) }
  })
}

// She agreed to this by the project's name, which another tab may have changed since.
pub fn remove(id: Id, name: Str) {
  change("removing {name}", it => {
    claim every other: Id {
      other == id or it.marks_of(other) == (old it).marks_of(other)
    }

    if it.projects.get(id)?.name == name { it.remove(id) }
  })
}

pub fn replace_with(sheet: Sheet) { change("replacing the sheet", it => it = sheet) }

fn change(label: Str, make_change: pure fn(edit Sheet), cell: Cell? = none) {
  saving.catch_up()
  before = copy @current
  saving.save(make_change)
  if @current != before { history.record(Step { sheet: before, label, cell }) }
  history.end_typing()
}

// Returns what was undone.
pub fn undo_last() -> Step? {
  // If another tab has changed the sheet, this forgets every step.
  saving.catch_up()
  step = try history.take_last()
  saving.save(it => it = copy step.sheet)
  history.end_typing()
  step
}
