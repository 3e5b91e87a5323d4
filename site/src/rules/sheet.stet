// The judge's score sheet. No other file can write its fields, so every change is one of the
// methods here, and each claims what it leaves alone.
import json { Json }
import ./marks { Criterion, Mark, Marks }

pub type Id = Int

pub data Project {
  key id: Id,
  name: Text,
  note: Text = "",
  marks: Marks = Marks {},
  // When it was first finished, counted in projects. Changing its marks later doesn't move it.
  turn: Int? = none,
}

pub type Sheet {
  pub readonly projects: Map<Id, Project> = Map(),
  pub readonly next_id: Id = 1,
  pub readonly next_turn: Int = 1,
}
  claim every id, project in @projects { project.id == id and id < @next_id }
  // Every finished project has a turn, and the next one to finish will come after them all.
  claim every _, project in @projects {
    if project.turn is some(turn) { turn < @next_turn } else { not project.marks.is_finished() }
  }

pub Sheet is Json

pub fn Sheet.new() -> Sheet { Sheet {} }

pub fn Sheet.marks_of(self, id: Id) -> Marks? { @projects.get(id)?.marks }

pub fn Sheet.add(edit self, name: Str) -> ignorable Id {
  claim (old self).marks_of(result) is none and @marks_of(result) == Marks {}
  claim every other: Id {
    other == result or @marks_of(other) == (old self).marks_of(other)
  }

  id = @next_id
  @next_id += 1
  @projects[id] = Project { id, name }
  id
}

pub fn Sheet.describe(edit self, id: Id, name: Str, note: Str) {
  claim every each: Id { @marks_of(each) == (old self).marks_of(each) }

  edit project = @projects.get(id) else return
  project.name = name
  project.note = note
}

pub fn Sheet.remove(edit self, id: Id) {
  claim not @projects.has(id)
  claim every other: Id {
    other == id or @marks_of(other) == (old self).marks_of(other)
  }

  @projects.retain((other, _) => other != id)
}

// This is the only method that changes a mark, and it changes just the one that it's given.
pub fn Sheet.set_mark(edit self, id: Id, criterion: Criterion, mark: Mark?) {
  claim if (old self).marks_of(id) is some(before) {
    @marks_of(id) is some(after) and every each: Criterion {
      after.get(each) == if each == criterion { mark } else { before.get(each) }
    }
  }

  claim every other: Id {
    other == id or @marks_of(other) == (old self).marks_of(other)
  }

  edit project = @projects.get(id) else return
  project.marks.set(criterion, mark)
  if project.marks.is_finished() and project.turn is none {
    project.turn = @next_turn
    @next_turn += 1
  }
}
