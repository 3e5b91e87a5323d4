// The sheet as it's kept in this browser, and the only place where the page changes it.
import json
import storage
import ../rules/flags
import ../rules/marks { Mark }
import ../rules/questions
import ../rules/sample
import ../rules/sheet { Answer, Cell, Id, Pair, PrizePlaces, Sheet }
import ./history { Step }

pub const sample_morning = sample.morning()

const storage_key = "steady-scores"

// Why the sheet that she sees isn't the saved one.
pub type Obstacle = no_room | other_tab | no_room_to_keep

// A phone may kill the browser between posters, and the area :unsent survives that.
live saved = storage.slot(
  storage_key,
  sample_morning,
  area: :unsent,
  shows_notice: false,
  // Once another tab has changed the sheet, going back to an older one would erase its marks.
  on.outside_change: history.forget(),
)

// Once a save has failed, the slot takes in nothing from other tabs, and only saves over the text
// that was there at the time, or when she last chose to keep this tab's sheet.
data Unsaved { replaces: Text?, was_chosen: Bool = false }

var unsaved = Unsaved { replaces: none }
var stored_text: Text? = none
live other_tabs = storage.watch(storage_key, on.outside_change: read_stored_text())

pub live current = @saved.value
pub live is_unreadable = @saved.is_unreadable
pub live names = @current.names()
pub live is_sample = @names == sample_morning.names()
pub live open_flags = flags.raised(@current)
pub live has_flags_to_settle = not flags.to_settle(@current).is_empty()
pub live waiting = questions.waiting(@current)

pub live obstacle: Obstacle? = if not @saved.has_failed {
  none
} else if @stored_text != @unsaved.replaces {
  :other_tab
} else if @unsaved.was_chosen {
  :no_room_to_keep
} else {
  :no_room
}

// A tab that was asleep may not have heard of another's changes.
task catch_up {
  loop {
    await Window.wait_for(["visibilitychange"])
    @saved.read_again()
    read_stored_text()
  }
}

fn read_stored_text() { @stored_text = Storage.get(:unsent, storage_key) }

pub fn holds_her_work() -> Bool {
  @saved.read_again()
  if @current.projects.is_empty() { return false }

  // Kept totals aren't compared, since a sample that an older page saved has none.
  @current.projects != sample_morning.projects
    or @current.answers != sample_morning.answers
    or @current.prize_places != sample_morning.prize_places
}

pub fn holds_the_sample() -> Bool {
  @saved.read_again()
  @is_sample
}

fn name_of(id: Id) -> Text { @current.projects.get(id)?.name else "a project" }

pub fn set_mark(cell: Cell, mark: Mark?) {
  label = "the {cell.criterion.label} mark for {name_of(cell.id)}"
  (id, criterion) = (cell.id, cell.criterion)
  change(label, it => {
    claim if (old it).projects.has(id) { it.mark_at(Cell { id, criterion }) == mark }
    claim every other: Cell {
      other == Cell { id, criterion } or it.mark_at(other) == (old it).mark_at(other)
    }

    it.set_mark(id, criterion, mark)
  }, cell: cell)
}

pub fn set_note(id: Id, note: Str) {
  // A phone's keyboard can report input that changes nothing, which mustn't begin a run.
  if @current.projects.get(id)?.note == note { return }
  if history.typing_about == id { keep_typing(id, note) } else { start_typing(id, note) }
}

fn start_typing(id: Id, note: Str) {
  change("your words about {name_of(id)}", it => {
    claim it.keeps_marks_of(old it)

    it.set_note(id, note)
  })

  history.begin_typing(id)
}

// Undo takes this back together with the start of the run.
fn keep_typing(id: Id, note: Str) {
  save(it => {
    claim it.keeps_marks_of(old it)

    it.set_note(id, note)
  })
}

pub fn rename(id: Id, name: Str) {
  change("renaming {name_of(id)}", it => {
    claim it.keeps_marks_of(old it)

    it.rename(id, name)
  })
}

pub fn set_withdrawn(id: Id, is_withdrawn: Bool) {
  change("{if is_withdrawn { "withdrawing" } else { "bringing back" }} {name_of(id)}", it => {
    claim it.keeps_marks_of(old it)

    it.set_withdrawn(id, is_withdrawn)
  })
}

pub fn answer(pair: Pair, stronger: Answer) {
  change("your answer about {name_of(pair.later)}", it => {
    claim it.keeps_marks_of(old it)

    it.answer(pair, stronger)
  })
}

pub fn set_prize_places(places: PrizePlaces) {
  change("the number of prize places", it => {
    claim it.keeps_marks_of(old it)

    it.set_prize_places(places)
  })
}

pub fn add(new_names: [Text]) {
  change("adding {new_names.size.with_noun("project", "projects")}", it => {
    claim it.keeps_marks_of(old it)

    for name in new_names { it.add(name) }
  })
}

// She agreed to this by the project's name, which another tab may have changed since.
pub fn remove(id: Id, name: Str) {
  change("removing {name}", it => {
    claim every other: Id {
      other == id or it.marks_of(other) == (old it).marks_of(other)
    }

    if it.projects.get(id)?.name == name { it.remove(id) }
  })
}

pub fn replace_with(sheet: Sheet) { change("replacing the sheet", it => it = sheet) }

fn change(label: Str, make_change: pure fn(edit Sheet), cell: Cell? = none) {
  @saved.read_again()
  before = copy @current
  save(make_change)
  if @current != before { history.record(Step { sheet: before, label, cell }) }
  history.end_typing()
}

// Nothing else saves a change to the sheet (app.stet).
fn save(make_change: pure fn(edit Sheet)) {
  was_saved = not @saved.has_failed
  @saved.change(it => apply(edit it, make_change))
  read_stored_text()
  if was_saved { @unsaved = Unsaved { replaces: @stored_text } }
}

// Saves the sheet as she sees it, in place of another tab's.
pub fn keep_this_one() {
  read_stored_text()
  @saved.set(in_place_of(@current, json.try_decode<Sheet>(@stored_text else "")))
  @unsaved = Unsaved { replaces: @stored_text, was_chosen: true }
}

// The other tab may still hold on to the ids that it gave out, so those stay used.
fn in_place_of(take ours: Sheet, theirs: Sheet?) -> Sheet {
  claim identical(result.projects, ours.projects) and identical(result.answers, ours.answers)
  claim identical(result.kept_totals, ours.kept_totals) and result.prize_places == ours.prize_places
  claim result.next_id >= ours.next_id
  claim if theirs is some(replaced) { result.next_id >= replaced.next_id }

  var kept = ours
  if theirs is some(replaced) { kept.retire_ids_below(replaced.next_id) }
  kept
}

// A keypad, a question or an editor holds on to an id, perhaps in a tab that's asleep. So not even
// a new sheet or Undo may free an id for another project.
fn apply(edit sheet: Sheet, make_change: pure fn(edit Sheet)) {
  claim sheet.next_id >= old sheet.next_id

  first_unused = sheet.next_id
  make_change(edit sheet)
  sheet.retire_ids_below(first_unused)
}

// Returns what was undone.
pub fn undo_last() -> Step? {
  // A tab that was asleep may not have heard of another's changes yet.
  @saved.read_again()
  step = try history.take_last()
  save(it => it = copy step.sheet)
  history.end_typing()
  step
}
