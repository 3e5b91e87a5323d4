// Which projects win a prize, and which of them she should look at again beside the next one down.
import ./ranking { Placing }
import ./sheet { Pair, Project, Sheet }

pub data SecondLook { upper: Project, lower: Project }

pub fn SecondLook.pair(self) -> Pair { Pair { earlier: @upper.id, later: @lower.id } }

// Projects that are tied share a place, so they all win or none does.
pub fn wins(sheet: Sheet, placing: Placing) -> Bool { placing.place <= sheet.prize_places }

// The ones that are due, from the top down.
pub fn second_looks(sheet: Sheet) -> List<SecondLook> {
  spec ranked = ranking.placings(sheet)
  claim every look: SecondLook {
    result.has(look) == any i in 1..ranked.size {
      look.upper == ranked[i - 1].project
        and look.lower == ranked[i].project
        and ranked[i - 1].place <= sheet.prize_places
        and sheet.answer_to(Pair { earlier: look.upper.id, later: look.lower.id }) is none
    }
  }

  placings = ranking.placings(sheet)
  var due = List<SecondLook>()
  for i in 1..placings.size {
    look = SecondLook { upper: placings[i - 1].project, lower: placings[i].project }
    if wins(sheet, placings[i - 1]) and sheet.answer_to(look.pair()) is none { due.push(look) }
  }

  due
}
