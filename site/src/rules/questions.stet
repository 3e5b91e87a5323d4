// Which two projects the judge is asked to compare.
import ./sheet { Id, OrderedPair, Pair, Project, Sheet }

// Both are finished, neither is withdrawn, and `earlier` was finished first.
spec fn can_compare(earlier: Project, later: Project) -> Bool {
  (some(first), some(second)) = (earlier.turn, later.turn) else return false
  first < second
    and earlier.marks.is_finished()
    and later.marks.is_finished()
    and not earlier.is_withdrawn
    and not later.is_withdrawn
}

spec fn distance(one: Project, other: Project) -> Int {
  (some(ours), some(theirs)) = (one.marks.total(), other.marks.total()) else return 0
  max(ours, theirs) - min(ours, theirs)
}

// The pair can be compared, and any other earlier project is further away in total, or is as near
// but was finished after the one that's chosen.
spec fn is_nearest(sheet: Sheet, pair: OrderedPair) -> Bool {
  chosen = sheet.projects.get(pair.earlier) else return false
  project = sheet.projects.get(pair.later) else return false
  can_compare(chosen, project) and every id, other in sheet.projects {
    if id != pair.earlier and can_compare(other, project) {
      distance(chosen, project) < distance(other, project)
        or (distance(chosen, project) == distance(other, project) and can_compare(chosen, other))
    }
  }
}

// The earlier project that's nearest to this one in total. Of two that are equally near, it
// takes the one that was finished first, since that leaves the most time for drift to show.
pub fn nearest_earlier(sheet: Sheet, project: Project) -> Id? {
  claim (result is none) == every _, other in sheet.projects { not can_compare(other, project) }
  claim if result is some(id) {
    sheet.projects.get(id) is some(chosen)
      and can_compare(chosen, project)
      and every _, other in sheet.projects {
        if can_compare(other, project) { distance(chosen, project) <= distance(other, project) }
      }
  }

  claim if result is some(id) and sheet.projects.get(id) is some(chosen) {
    every _, other in sheet.projects {
      if can_compare(other, chosen) { distance(chosen, project) < distance(other, project) }
    }
  }

  if project.is_withdrawn { return none }
  later = try project.finished()
  earlier = sheet.contenders().filter(other => other.turn < later.turn)
  nearest = try earlier.min_by(other => ((other.total - later.total).abs(), other.turn))
  nearest.project.id
}

// What to ask about this project now. She isn't asked about a pair that she has answered.
pub fn question_for(sheet: Sheet, id: Id) -> OrderedPair? {
  claim every asked: OrderedPair {
    (result == asked)
      == (asked.later == id
        and is_nearest(sheet, asked)
        and sheet.answer_to(asked.unordered()) is none)
  }

  pair = Pair(try nearest_earlier(sheet, try sheet.projects.get(id)), id)
  if sheet.answer_to(pair) is none { sheet.in_order(pair) } else { none }
}

// The questions that she has put off: one for each project that has never been compared with an
// earlier one, and can be. An answer still counts here if that earlier one has been withdrawn.
pub fn waiting(sheet: Sheet) -> List<OrderedPair> {
  claim every asked: OrderedPair {
    result.has(asked)
      == (is_nearest(sheet, asked)
        and every pair in sheet.answered_pairs() { pair.later != asked.later })
  }

  answered = sheet.answered_pairs()
  sheet.projects.keys()
    .filter(id => not answered.any(pair => pair.later == id))
    .filter_map(id => question_for(sheet, id))
}
