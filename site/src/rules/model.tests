// Random mornings, compared with a plain model that's written from the brief alone.
import ./examples { sheet_of }
import ./flags
import ./marks { Criterion, Marks }
import ./questions
import ./ranking

// With few projects and marks, ties and second thoughts are common.
pub type Row = Int where 0 <= it <= 3
pub type LowMark = Int where 0 <= it <= 2

type Move =
  | mark(Row, Criterion, LowMark)
  | fill(Row, LowMark)
  | blank(Row, Criterion)
  | answer(Row, Bool)

pub data Model {
  marks: List<List<Int?>> = List.filled(4, List<Int?>.filled(4, none)),
  finishing_order: List<Int> = [],
  // For each earlier and later row, the one that she preferred.
  picks: Map<(Int, Int), Int> = Map(),
}

pub fn Model.total(self, row: Int) -> Int? {
  var sum = 0
  for mark in @marks[row] { sum += try mark }
  sum
}

pub fn Model.set(edit self, row: Int, criterion: Criterion, mark: Int?) {
  @marks[row][Int(criterion)] = mark
  if @total(row) is not none and not @finishing_order.has(row) { @finishing_order.push(row) }
}

pub fn Model.unanswered_rival(self, row: Int) -> Int? {
  total = try @total(row)
  for gap in 0..=40 {
    for other in @finishing_order {
      if other == row { break }
      if @total(other) == total + gap or @total(other) == total - gap {
        return if @picks.has((other, row)) { none } else { other }
      }
    }
  }

  none
}

// Each row that has never been compared with an earlier one, after its rival.
pub fn Model.put_off(self) -> List<(Int, Int)> {
  var found = List<(Int, Int)>()
  for row in 0..4 {
    if [0, 1, 2, 3].any(other => @picks.has((other, row))) { continue }
    if @unanswered_rival(row) is some(rival) { found.push((rival, row)) }
  }

  found
}

fn Model.beats(self, row: Int, other: Int) -> Bool {
  (@total(row), @total(other)) is (some(ours), some(theirs)) and ours > theirs
}

pub fn Model.flagged(self) -> List<(Int, Int)> {
  var found = List<(Int, Int)>()
  for (earlier, later), pick in @picks {
    if not @beats(pick, if pick == earlier { later } else { earlier }) {
      found.push((earlier, later))
    }
  }

  found
}

// Each finished row, after its place.
pub fn Model.places(self) -> List<(Int, Int)> {
  rows = [0, 1, 2, 3].filter(row => @total(row) is not none)
  rows.map(row => (1 + rows.count(other => @beats(other, row)), row)).sorted()
}

test "questions, flags and places agree with the model after every move" (moves: List<Move>) {
  var sheet = sheet_of(List.filled(4, Marks {})), model = Model {}
  for move in moves {
    match move {
      :mark(row, criterion, mark) => {
        sheet.set_mark(row + 1, criterion, mark)
        model.set(row, criterion, mark)
      }
      :fill(row, mark) => for criterion in Criterion.all {
        sheet.set_mark(row + 1, criterion, mark)
        model.set(row, criterion, mark)
      }
      :blank(row, criterion) => {
        sheet.set_mark(row + 1, criterion, none)
        model.set(row, criterion, none)
      }
      :answer(row, prefers_later) => {
        question = questions.question_for(sheet, row + 1)
        expect question.map(pair => pair.earlier - 1) == model.unanswered_rival(row)
        pair = question else continue
        sheet.answer(pair, if prefers_later { :later } else { :earlier })
        model.picks[(pair.earlier - 1, row)] = if prefers_later { row } else { pair.earlier - 1 }
      }
    }

    expect questions.waiting(sheet).map(pair => (pair.earlier - 1, pair.later - 1))
      == model.put_off()
    expect flags.raised(sheet).map(flag => (flag.earlier.id - 1, flag.later.id - 1))
      == model.flagged()
    expect ranking.placings(sheet).map(each => (each.place, each.project.id - 1)) == model.places()
  }
}
