// One project's four marks, and what they add up to.
import json { Json }

pub const top_mark = 10
pub const top_total = 40

pub type Mark = Int where 0 <= it <= top_mark
pub type Total = Int where 0 <= it <= top_total

pub table Criterion | label: Str  | short_label: Str | prompt: Str {
  question          | "Question"  | "Q"              | "Clear, testable and their own?"
  method            | "Method"    | "M"              | "A fair test, with controls and repeats?"
  analysis          | "Analysis"  | "A"              | "Does the data support the conclusion?"
  interview         | "Interview" | "I"              | "Can they explain it and defend it?"
}

// A blank is none. Zero is a mark like any other.
pub data Marks {
  question: Mark? = none,
  method: Mark? = none,
  analysis: Mark? = none,
  interview: Mark? = none,
}

pub Marks is Json

pub fn Marks.new(question: Mark?, method: Mark?, analysis: Mark?, interview: Mark?) -> Marks {
  Marks { question, method, analysis, interview }
}

pub fn Marks.get(self, criterion: Criterion) -> Mark? {
  match criterion {
    :question => @question
    :method => @method
    :analysis => @analysis
    :interview => @interview
  }
}

pub fn Marks.set(edit self, criterion: Criterion, mark: Mark?) {
  claim @get(criterion) == mark
  claim every other: Criterion { other == criterion or @get(other) == (old self).get(other) }

  match criterion {
    :question => @question = mark
    :method => @method = mark
    :analysis => @analysis = mark
    :interview => @interview = mark
  }
}

pub fn Marks.total(self) -> Total? {
  // A blank never counts as zero, because marks with a blank have no total at all.
  claim (result is none) == any criterion: Criterion { @get(criterion) is none }
  claim if result is some(total) {
    total == Criterion.all.sum(criterion => @get(criterion) else 0)
  }

  (try @question) + (try @method) + (try @analysis) + (try @interview)
}

pub fn Marks.is_finished(self) -> Bool {
  claim result == every criterion: Criterion { @get(criterion) is not none }

  @total() is not none
}

pub fn Marks.is_blank(self) -> Bool {
  claim result == every criterion: Criterion { @get(criterion) is none }

  self == Marks {}
}

pub fn Marks.blanks(self) -> List<Criterion> {
  Criterion.all.filter(criterion => @get(criterion) is none)
}

// Another blank: the first to the right of `after`, or failing that the first to its left.
pub fn Marks.next_blank(self, after: Criterion) -> Criterion? {
  others = @blanks().filter(criterion => criterion != after)
  others.first_where(criterion => Int(criterion) > Int(after)) else others.first()
}

// A tie doesn't outscore, and nothing outscores or is outscored while it has a blank.
pub fn Marks.outscores(self, other: Marks) -> Bool {
  claim if result { @is_finished() and other.is_finished() }
  claim if (@total(), other.total()) is (some(ours), some(theirs)) { result == (ours > theirs) }

  (@total() else return false) > (other.total() else return false)
}

// Whether both have been marked on this criterion, and differently. A blank isn't a lower mark.
pub fn Marks.differs_from(self, other: Marks, criterion: Criterion) -> Bool {
  (@get(criterion) else return false) != (other.get(criterion) else return false)
}
