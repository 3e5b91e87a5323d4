// Random mornings, compared with a plain model that's written from the owner's rules alone.
import ./drift { Lean }
import ./examples { sheet_of }
import ./flags
import ./marks { Criterion, Marks }
import ./prizes
import ./questions
import ./ranking
import ./sheet { Pair }

// With few projects and marks, ties and second thoughts are common.
pub type Row = Int where 0 <= it <= 3
pub type LowMark = Int where 0 <= it <= 2

type Move =
  | mark(Row, Criterion, LowMark)
  | fill(Row, LowMark)
  | blank(Row, Criterion)
  | wipe(Row)
  | answer(Row, Bool)
  | prefer(Row, Row)
  | prize_places(Row)
  | withdraw_or_bring_back(Row)

pub data Model {
  marks: List<List<Int?>> = List.filled(4, List<Int?>.filled(4, none)),
  finishing_order: List<Int> = [],
  // For each two rows, the upper first, the one that she preferred.
  picks: Map<(Int, Int), Int> = Map(),
  // For a row and another, the first one's total when she first answered about them.
  kept: Map<(Int, Int), Int> = Map(),
  prize_places: Int = 3,
  is_out: List<Bool> = List.filled(4, false),
}

pub fn Model.total(self, row: Int) -> Int? {
  var sum = 0
  for mark in @marks[row] { sum += try mark }
  sum
}

pub fn Model.set(edit self, row: Int, criterion: Criterion, mark: Int?) {
  @marks[row][Int(criterion)] = mark
  if @total(row) is not none and not @finishing_order.has(row) { @finishing_order.push(row) }
  if @marks[row].all(each => each is none) {
    @finishing_order.retain(other => other != row)
    @kept.retain((rows, _) => rows.0 != row and rows.1 != row)
  }
}

pub fn Model.prefer(edit self, row: Int, other: Int) {
  if not @has_answered(row, other) and (@total(row), @total(other)) is (some(ours), some(theirs)) {
    @kept[(row, other)] = ours
    @kept[(other, row)] = theirs
  }

  @picks[(min(row, other), max(row, other))] = row
}

fn Model.has_answered(self, row: Int, other: Int) -> Bool {
  @picks.has((min(row, other), max(row, other)))
}

// The rows that have no turn come after those that have.
fn Model.is_earlier(self, row: Int, other: Int) -> Bool {
  order = @finishing_order + [0, 1, 2, 3].filter(each => not @finishing_order.has(each))
  order.first_where(each => each == row or each == other) == row
}

pub fn Model.unanswered_rival(self, row: Int) -> Int? {
  if @is_out[row] { return none }
  total = try @total(row)
  for gap in 0..=40 {
    for other in @finishing_order {
      if other == row { break }
      if @is_out[other] { continue }
      if @total(other) == total + gap or @total(other) == total - gap {
        return if @has_answered(other, row) { none } else { other }
      }
    }
  }

  none
}

// Each row that has never been compared with an earlier one, after its rival.
pub fn Model.put_off(self) -> List<(Int, Int)> {
  var found = List<(Int, Int)>()
  for row in 0..4 {
    if [0, 1, 2, 3].any(other => @has_answered(other, row) and @is_earlier(other, row)) { continue }
    if @unanswered_rival(row) is some(rival) { found.push((rival, row)) }
  }

  found
}

fn Model.beats(self, row: Int, other: Int) -> Bool {
  (@total(row), @total(other)) is (some(ours), some(theirs)) and ours > theirs
}

pub fn Model.flagged(self) -> List<(Int, Int)> {
  var found = List<(Int, Int)>()
  for (upper, lower), pick in @picks {
    if not @beats(pick, if pick == upper { lower } else { upper }) {
      found.push(if @is_earlier(upper, lower) { (upper, lower) } else { (lower, upper) })
    }
  }

  found
}

pub fn Model.leans(self) -> List<Lean> {
  var found = List<Lean>()
  for (upper, lower), pick in @picks {
    other = if pick == upper { lower } else { upper }
    ours = @kept.get((pick, other)) else (@total(pick) else continue)
    theirs = @kept.get((other, pick)) else (@total(other) else continue)
    found.push(
      if ours > theirs { :steady } else if @is_earlier(pick, other) { :softer } else { :harder }
    )
  }

  found
}

// Each ranked row, after its place.
pub fn Model.places(self) -> List<(Int, Int)> {
  rows = [0, 1, 2, 3].filter(row => @total(row) is not none and not @is_out[row])
  rows.map(row => (1 + rows.count(other => @beats(other, row)), row)).sorted()
}

// Each prize winner and the row that's ranked just below it, and the last winner and each row in
// the best place that wins nothing, if they have no answer.
pub fn Model.second_looks(self) -> List<(Int, Int)> {
  var found = List<(Int, Int)>(), winner: Int? = none
  for (place, row) in @places() {
    if winner is some(upper) and not @has_answered(upper, row) { found.push((upper, row)) }
    winner = if place <= @prize_places { row } else { none }
  }

  (_, last_winner) = @places().last_where(each => each.0 <= @prize_places) else return found
  best_losing = @places().map(each => each.0).filter(place => place > @prize_places).min()
  for (place, row) in @places() {
    if place == best_losing
        and not @has_answered(last_winner, row)
        and not found.has((last_winner, row)) {
      found.push((last_winner, row))
    }
  }

  found
}

test "the rules agree with the model after every move" (moves: List<Move>) {
  var sheet = sheet_of(List.filled(4, Marks {})), model = Model {}
  for move in moves {
    match move {
      :mark(row, criterion, mark) => {
        sheet.set_mark(row + 1, criterion, mark)
        model.set(row, criterion, mark)
      }
      :fill(row, mark) => for criterion in Criterion.all {
        sheet.set_mark(row + 1, criterion, mark)
        model.set(row, criterion, mark)
      }
      :blank(row, criterion) => {
        sheet.set_mark(row + 1, criterion, none)
        model.set(row, criterion, none)
      }
      :wipe(row) => for criterion in Criterion.all {
        sheet.set_mark(row + 1, criterion, none)
        model.set(row, criterion, none)
      }
      :prefer(row, other) => if row != other {
        sheet.answer(Pair(row + 1, other + 1), :first)
        model.prefer(row, other)
      }
      :prize_places(places) => {
        sheet.set_prize_places(places)
        model.prize_places = places
      }
      :withdraw_or_bring_back(row) => {
        model.is_out[row] = not model.is_out[row]
        sheet.set_withdrawn(row + 1, model.is_out[row])
      }
      :answer(row, prefers_later) => {
        question = questions.question_for(sheet, row + 1)
        expect question.map(pair => pair.earlier - 1) == model.unanswered_rival(row)
        pair = question else continue
        sheet.answer(pair.unordered(), if prefers_later { :second } else { :first })
        rival = pair.earlier - 1
        if prefers_later { model.prefer(row, rival) } else { model.prefer(rival, row) }
      }
    }

    expect questions.waiting(sheet).map(pair => (pair.earlier - 1, pair.later - 1))
      == model.put_off()
    expect flags.raised(sheet).map(flag => (flag.earlier.id - 1, flag.later.id - 1))
      == model.flagged()
    expect flags.to_settle(sheet).map(each => (each.flag.earlier.id - 1, each.flag.later.id - 1))
      == model.flagged().filter(rows => not model.is_out[rows.0] and not model.is_out[rows.1])
    expect flags.answered(sheet).filter_map(drift.lean) == model.leans()
    expect ranking.placings(sheet).map(each => (each.place, each.project.id - 1)) == model.places()
    expect prizes.second_looks(sheet).map(look => (look.upper.id - 1, look.lower.id - 1))
      == model.second_looks()
  }
}
