// Which projects win a prize, and which of them she should look at again beside the next one down.
import ./ranking { Placing }
import ./sheet { Pair, Project, Sheet }

pub data SecondLook { upper: Project, lower: Project }

pub fn SecondLook.pair(self) -> Pair { Pair { earlier: @upper.id, later: @lower.id } }

// Projects that are tied share a place, so they all win or none does.
pub fn wins(sheet: Sheet, placing: Placing) -> Bool { placing.place <= sheet.prize_places }

// The ones that are due, from the top down.
pub fn second_looks(sheet: Sheet) -> List<SecondLook> {
  spec ranked = ranking.placings(sheet)
  claim every look in result {
    any i in 1..ranked.size {
      is_due(sheet, ranked[i - 1], ranked[i]) and look.is_of(ranked[i - 1], ranked[i])
    }
  }

  claim every i in 1..ranked.size {
    if is_due(sheet, ranked[i - 1], ranked[i]) {
      result.any(look => look.is_of(ranked[i - 1], ranked[i]))
    }
  }

  claim every look in result {
    not sheet.is_withdrawn(look.upper.id) and not sheet.is_withdrawn(look.lower.id)
  }

  placings = ranking.placings(sheet)
  var due = List<SecondLook>()
  for at in 1..placings.size {
    look = SecondLook { upper: placings[at - 1].project, lower: placings[at].project }
    if wins(sheet, placings[at - 1]) and sheet.answer_to(look.pair()) is none { due.push(look) }
  }

  due
}

spec fn SecondLook.is_of(self, upper: Placing, lower: Placing) -> Bool {
  @upper == upper.project and @lower == lower.project
}

spec fn is_due(sheet: Sheet, upper: Placing, lower: Placing) -> Bool {
  upper.place <= sheet.prize_places
    and sheet.answer_to(Pair { earlier: upper.project.id, later: lower.project.id }) is none
}
