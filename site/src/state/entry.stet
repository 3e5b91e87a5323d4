// Which mark the keypad is pointed at.
import ../rules/sheet { Cell, Project }
import ./comparing
import ./history
import ./store

pub var cursor: Cell? = none

// This is none if the project has gone, as when another tab removed it.
pub live project = if @cursor is some(cell) { store.current.projects.get(cell.id) } else { none }

pub live up_next = store.current.next_unfinished(@cursor?.id)

pub fn point_at(cell: Cell) {
  // Every visit to a project begins here, and its words are a step of their own for Undo.
  if @cursor?.id != cell.id { history.end_typing() }
  @cursor = cell
  Window.scroll_into_view("project-{cell.id}")
}

pub fn start(chosen: Project) {
  point_at(Cell { id: chosen.id, criterion: chosen.marks.blanks().first() else :question })
}

pub fn close() { @cursor = none }

// Only filling a blank moves on. After a correction she stays, to see that it took.
pub fn move_on() {
  cell = @cursor else return
  marks = store.current.marks_of(cell.id) else return
  match marks.next_blank(cell.criterion) {
    some(criterion) => @cursor = Cell { ..cell, criterion }
    none => comparing.ask_about(cell.id)
  }
}
