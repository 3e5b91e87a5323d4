// Which mark the keypad is pointed at.
import ../rules/marks { Mark }
import ../rules/sheet { Cell, Project }
import ./comparing
import ./store

pub var cursor: Cell? = none

// This is none if the project has gone, as when another tab removed it.
pub live project = if @cursor is some(cell) { store.current.projects.get(cell.id) } else { none }

pub live up_next = store.current.next_unfinished(@cursor?.id)

pub fn point_at(cell: Cell) {
  @cursor = cell
  Window.scroll_into_view("project-{cell.id}")
}

pub fn start(chosen: Project) {
  point_at(Cell { id: chosen.id, criterion: chosen.marks.blanks().first() else :question })
}

pub fn close() { @cursor = none }

pub fn enter(mark: Mark?) {
  cell = @cursor else return
  before = store.current.marks_of(cell.id) else return
  store.set_mark(cell, mark)

  // Only filling a blank moves on. After a correction she stays, to see that it took.
  if mark is none or before.get(cell.criterion) is not none { return }
  match before.next_blank(cell.criterion) {
    some(criterion) => @cursor = Cell { ..cell, criterion }
    none => comparing.ask_about(cell.id)
  }
}
