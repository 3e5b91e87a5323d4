// Which projects win a prize.
import ./ranking { Placing }
import ./sheet { Sheet }

// Projects that are tied share a place, so they all win or none does.
pub fn wins(sheet: Sheet, placing: Placing) -> Bool { placing.place <= sheet.prize_places }
