// Which projects win a prize, and which of them she should look at again beside those just below.
import ./ranking { Placing }
import ./sheet { Pair, Project, Sheet }

pub data SecondLook { upper: Project, lower: Project }

pub fn SecondLook.pair(self) -> Pair { Pair(@upper.id, @lower.id) }

// Projects that are tied share a place, so they all win or none does.
pub fn wins(sheet: Sheet, placing: Placing) -> Bool { placing.place <= sheet.prize_places }

// The ones that are due, from the top down.
pub fn second_looks(sheet: Sheet) -> List<SecondLook> {
  spec ranked = ranking.placings(sheet)
  claim every look in result {
    any j in 1..ranked.size {
      any i in 0..j {
        is_due(sheet, ranked, i, j) and look.is_of(ranked[i], ranked[j])
      }
    }
  }

  claim every j in 1..ranked.size {
    every i in 0..j {
      if is_due(sheet, ranked, i, j) { result.any(look => look.is_of(ranked[i], ranked[j])) }
    }
  }

  claim every look in result {
    not sheet.is_withdrawn(look.upper.id) and not sheet.is_withdrawn(look.lower.id)
  }

  placings = ranking.placings(sheet)
  winner_count = placings.find_where(placing => not wins(sheet, placing)) else placings.size
  if winner_count == 0 { return [] }

  // The winners are all listed before the rest.
  prove every i in 0..ranked.size {
    every j in 0..i { ranked[j].place <= ranked[i].place }
  }

  var due = List<SecondLook>()
  for lower in 1..placings.size {
    invariant every j in 1..lower {
      every i in 0..j {
        if is_due(sheet, ranked, i, j) { due.any(look => look.is_of(ranked[i], ranked[j])) }
      }
    }

    upper = if lower <= winner_count {
      // Each winner is set beside the project just below it.
      lower - 1
    } else if placings[lower].place == placings[winner_count].place {
      // The last winner is also set beside the rest of the best place that wins no prize.
      winner_count - 1
    } else {
      continue
    }

    look = SecondLook { upper: placings[upper].project, lower: placings[lower].project }
    if sheet.answer_to(look.pair()) is none { due.push(look) }
  }

  due
}

spec fn SecondLook.is_of(self, upper: Placing, lower: Placing) -> Bool {
  @upper == upper.project and @lower == lower.project
}

// A winner is due beside the project that's listed next. If that one wins nothing, it's also due
// beside the others in that place.
spec fn is_due(sheet: Sheet, ranked: [Placing], upper: Int, lower: Int) -> Bool {
  0 <= upper < lower < ranked.size
    and ranked[upper].place <= sheet.prize_places
    and (lower == upper + 1
      or (ranked[upper + 1].place > sheet.prize_places
        and ranked[lower].place == ranked[upper + 1].place))
    and sheet.answer_to(Pair(ranked[upper].project.id, ranked[lower].project.id)) is none
}
