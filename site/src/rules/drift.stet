// Which way her marking has moved. Totals alone can't tell, since the later projects may really be
// weaker, so this goes only by her answers.
import ./flags { Comparison }
import ./sheet { Sheet }

pub type Lean = harder | steady | softer

// How many of her answers point each way.
pub data Reading { harder: Size, steady: Size, softer: Size }

// If a later project was the stronger and didn't get more, she has grown harder. If an earlier one
// was, she has grown softer. A flag that's only up because of a blank says nothing either way.
pub fn lean(comparison: Comparison) -> Lean? {
  // She's never told that she has drifted on the strength of an answer that isn't flagged.
  claim if result == :harder or result == :softer { comparison.is_flagged() }

  spec totals = (comparison.earlier.marks.total(), comparison.later.marks.total())
  claim if totals is (some(first), some(second)) {
    match comparison.answer {
      some(:later) => if second > first { result == :steady } else { result == :harder }
      some(:earlier) => if first > second { result == :steady } else { result == :softer }
      else => result is none
    }
  } else {
    result is none
  }

  if not (comparison.earlier.marks.is_finished() and comparison.later.marks.is_finished()) {
    return none
  }

  match try comparison.answer {
    :too_close => none
    _ if not comparison.is_flagged() => :steady
    :later => :harder
    :earlier => :softer
  }
}

pub fn reading(sheet: Sheet) -> Reading {
  leans = flags.answered(sheet).filter_map(lean)
  Reading {
    harder: leans.count(each => each == :harder),
    steady: leans.count(each => each == :steady),
    softer: leans.count(each => each == :softer),
  }
}
