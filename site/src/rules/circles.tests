import ./examples { sheet_of_totals }
import ./sheet { Answer, Pair }

// Each pick names the project that she preferred, and then the other.
fn with_picks(totals: [Int], picks: [(Id, Id)]) -> Sheet {
  var sheet = sheet_of_totals(totals)
  for (preferred, other) in picks { sheet.answer(Pair(preferred, other), :first) }

  sheet
}

fn circle(sheet: Sheet, one: Id, other: Id) -> List<(Id, Id)> {
  comparison = flags.comparison(sheet, Pair(one, other)) else panic("both exist")
  starting_from(sheet, comparison).map(pick => (pick.preferred.id, pick.other.id))
}

test "a flagged pick starts its circle, and one that isn't flagged has none" {
  sheet = with_picks([36, 30, 31], [(1, 2), (2, 3), (3, 1)])
  expect circle(sheet, 1, 3) == [(3, 1), (1, 2), (2, 3)]
  expect circle(sheet, 2, 3) == [(2, 3), (3, 1), (1, 2)]
  expect circle(sheet, 1, 2).is_empty()
}

test "too close to call is never part of a circle" {
  var sheet = with_picks([20, 20, 20], [(1, 2), (2, 3)])
  sheet.answer(Pair(1, 3), :too_close)
  expect circle(sheet, 1, 2).is_empty() and circle(sheet, 1, 3).is_empty()
}

test "a circle of any length is found, and a shorter one is named before it" {
  ring = List.filled_by(60, i => (i + 1, (i + 1) % 60 + 1))
  expect circle(with_picks(List.filled(60, 20), ring), 1, 2) == ring
  expect circle(with_picks(List.filled(60, 20), ring + [(3, 60)]), 1, 2)
    == [(1, 2), (2, 3), (3, 60), (60, 1)]
}

// The fewest picks that lead from one project to another, by trying every way.
fn fewest_picks(picks: [(Id, Id)], from: Id, to: Id, visited: [Id]) -> Int? {
  if from == to { return 0 }
  picks
    .filter(pick => pick.0 == from and not visited.has(pick.1))
    .filter_map(pick => 1 + try fewest_picks(picks, pick.1, to, visited + [from]))
    .min()
}

type LowTotal = Int where 0 <= it <= 2

test "every flagged pick in a circle gets a shortest one, made of her own picks" (
  totals: [LowTotal; 6],
  answers: [Answer?; 15],
) {
  var sheet = sheet_of_totals(totals.map(total => total)), picks = List<(Id, Id)>(), asked = 0
  for later in 2..=6 {
    for earlier in 1..later {
      if answers[asked] is some(answer) { sheet.answer(Pair(earlier, later), answer) }
      if answers[asked] == :first { picks.push((earlier, later)) }
      if answers[asked] == :second { picks.push((later, earlier)) }
      asked += 1
    }
  }

  for (preferred, other) in picks {
    found = circle(sheet, preferred, other)
    way_back = fewest_picks(picks, other, preferred, [])
    if totals[preferred - 1] <= totals[other - 1] and way_back is some(length) {
      expect found.size == length + 1 and found[0] == (preferred, other)
      for i, pick in found {
        expect picks.has(pick) and pick.1 == found[(i + 1) % found.size].0
      }
    } else {
      expect found.is_empty()
    }
  }
}
