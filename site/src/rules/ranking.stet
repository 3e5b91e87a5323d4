// The order that her marks put the projects in. Her answers never reorder it.
import ./marks { Total }
import ./sheet { Project, Sheet }

pub data Placing { project: Project, total: Total, place: Int, is_tied: Bool }

// Best first. Equal totals share a place, and the places that they cover are skipped: 1, 2, 2, 4.
pub fn placings(sheet: Sheet) -> List<Placing> {
  // Every finished project is ranked unless it's withdrawn, and no other is.
  claim result.size == sheet.projects.values().count(project => counted_total(project) is not none)
  claim every _, project in sheet.projects {
    result.any(placing => placing.project == project)
      == (project.marks.is_finished() and not project.is_withdrawn)
  }

  // The harm: a withdrawn project has a place, and so may win a prize.
  claim every placing in result { not sheet.is_withdrawn(placing.project.id) }

  claim every placing in result { placing.project.marks.total() == placing.total }
  claim every placing in result { sheet.projects.get(placing.project.id) == placing.project }

  // Nobody is placed behind, or level with, a project that they outscored.
  claim every one in result {
    every other in result { (one.place < other.place) == (one.total > other.total) }
  }

  claim every i in 1..result.size { result[i - 1].place <= result[i].place }

  // A place is one more than the number of ranked projects that outscore it.
  claim every placing in result { placing.place == 1 + count_above(sheet, placing.total) }

  claim every placing in result { placing.is_tied == (count_at(sheet, placing.total) > 1) }

  finished = sheet.contenders()
  prove every total: Int {
    finished.count(other => other.total > total) == count_above(sheet, total)
  }

  prove every total: Int {
    finished.count(other => other.total == total) == count_at(sheet, total)
  }

  finished
    .map(each => Placing {
      project: each.project,
      total: each.total,
      place: 1 + finished.count(other => other.total > each.total),
      is_tied: finished.count(other => other.total == each.total) > 1,
    })
    .sorted_by(placing => placing.place)
}

spec fn counted_total(project: Project) -> Total? {
  if project.is_withdrawn { none } else { project.marks.total() }
}

spec fn count_above(sheet: Sheet, total: Int) -> Int {
  sheet.projects.values()
    .count(project => counted_total(project) is some(theirs) and theirs > total)
}

spec fn count_at(sheet: Sheet, total: Int) -> Int {
  sheet.projects.values().count(project => counted_total(project) == total)
}

pub fn unranked(sheet: Sheet) -> List<Project> {
  claim every project: Project {
    result.has(project)
      == (sheet.projects.get(project.id) == project
        and not project.marks.is_finished()
        and not project.is_withdrawn)
  }

  sheet.projects.values().filter(project => project.needs_marks())
}

// These go by their rows.
pub fn withdrawn(sheet: Sheet) -> List<Project> {
  claim every project: Project {
    result.has(project) == (sheet.projects.get(project.id) == project and project.is_withdrawn)
  }

  sheet.projects.values().filter(project => project.is_withdrawn)
}
