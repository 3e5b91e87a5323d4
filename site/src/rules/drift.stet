// Which way her marking has moved. Totals alone can't tell, since the later projects may really be
// weaker, so this goes only by her answers.
import ./flags { Comparison }
import ./marks { Mark, Marks }
import ./sheet { Cell, Pair, Sheet, Totals }

pub type Lean = harder | steady | softer

// How many of her answers point each way.
pub data Reading { harder: Size, steady: Size, softer: Size }

// What those answers add up to.
pub type Trend = harder | a_little_harder | softer | a_little_softer | both_ways | steady | unknown

// One or two picks are thin evidence.
const telling_lead = 3

pub fn Reading.trend(self) -> Trend {
  if @harder > @softer {
    if @harder - @softer >= telling_lead { :harder } else { :a_little_harder }
  } else if @softer > @harder {
    if @softer - @harder >= telling_lead { :softer } else { :a_little_softer }
  } else if @harder > 0 {
    :both_ways
  } else if @steady > 0 {
    :steady
  } else {
    :unknown
  }
}

// If a later project was the stronger and didn't get more, she has grown harder. If an earlier one
// was, she has grown softer. This goes by the kept totals, so settling a flag doesn't hide it.
// Without them it goes by the present marks, and a blank says nothing either way.
pub fn lean(comparison: Comparison) -> Lean? {
  // With no kept totals, she's never told that she has drifted by an answer that isn't flagged.
  claim if comparison.kept_totals is none and (result == :harder or result == :softer) {
    comparison.is_flagged()
  }

  spec totals = match comparison.kept_totals {
    some(kept) => (some(kept.earlier), some(kept.later))
    none => (comparison.earlier.marks.total(), comparison.later.marks.total())
  }

  claim if totals is (some(first), some(second)) {
    match comparison.answer {
      some(:later) => if second > first { result == :steady } else { result == :harder }
      some(:earlier) => if first > second { result == :steady } else { result == :softer }
      else => result is none
    }
  } else {
    result is none
  }

  deciding = comparison.kept_totals else Totals {
    earlier: try comparison.earlier.marks.total(),
    later: try comparison.later.marks.total(),
  }

  match try comparison.answer {
    :too_close => none
    :later => if deciding.later > deciding.earlier { :steady } else { :harder }
    :earlier => if deciding.earlier > deciding.later { :steady } else { :softer }
  }
}

pub fn shows_drift(comparison: Comparison) -> Bool { lean(comparison) is some(:harder | :softer) }

// It still shows drift, though her marks have since come to agree with it.
pub fn is_settled(comparison: Comparison) -> Bool {
  shows_drift(comparison) and not comparison.is_flagged()
}

// The harm that kept totals are there to prevent: short of a wipe, no key alters which way an
// answer leans. `set_mark` is the only method that changes a mark.
pub proof fn settling_hides_no_drift(
  sheet: Sheet,
  pair: Pair,
  cell: Cell,
  mark: Mark?,
  marked: Sheet,
) {
  require identical(with_mark(sheet, cell, mark), marked)

  claim if flags.comparison(sheet, pair) is some(before) and before.kept_totals is not none {
    flags.comparison(marked, pair) is some(after)
      and if not (pair.has(cell.id) and marked.marks_of(cell.id) == Marks {}) {
        lean(after) == lean(before) and after.kept_totals == before.kept_totals
      }
  }

  spec ordered = sheet.in_order(pair)
  prove marked.answer_to(ordered.unordered()) == sheet.answer_to(ordered.unordered())
  prove if sheet.kept_totals.has(ordered)
      and not (pair.has(cell.id) and marked.marks_of(cell.id) == Marks {}) {
    marked.in_order(pair) == ordered
      and marked.kept_totals.get(ordered) == sheet.kept_totals.get(ordered)
  }
}

// Only the proof above uses this, since a claim can't call a method that edits the sheet.
fn with_mark(take sheet: Sheet, cell: Cell, mark: Mark?) -> Sheet {
  var marked = sheet
  marked.set_mark(cell.id, cell.criterion, mark)
  marked
}

pub fn reading(sheet: Sheet) -> Reading {
  leans = flags.answered(sheet).filter_map(lean)
  Reading {
    harder: leans.count(each => each == :harder),
    steady: leans.count(each => each == :steady),
    softer: leans.count(each => each == :softer),
  }
}
