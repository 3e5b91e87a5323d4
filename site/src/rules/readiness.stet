// Whether the sheet is ready to hand in, and if not, what's left to do.
import ./flags
import ./prizes
import ./questions
import ./ranking
import ./sheet { Pair, Sheet }

pub type Readiness = nothing_ranked | chores_left(Chores) | ready

// How many of each there are. A waiting question that's also a second look only counts as that.
pub data Chores { flags: Size, questions: Size, second_looks: Size, unfinished: Size }

const no_chores = Chores { flags: 0, questions: 0, second_looks: 0, unfinished: 0 }

pub fn of(sheet: Sheet) -> Readiness {
  claim (result == :ready)
    == ((any _, project in sheet.projects { not project.is_withdrawn })
      and flags.to_settle(sheet).is_empty()
      and questions.waiting(sheet).is_empty()
      and prizes.second_looks(sheet).is_empty()
      and every _, project in sheet.projects {
        project.is_withdrawn or project.marks.is_finished()
      })

  // The harm: she's told it's ready while a prize rests on two that were never side by side.
  spec ranked = ranking.placings(sheet)
  claim if result == :ready {
    every i in 1..ranked.size {
      ranked[i - 1].place > sheet.prize_places
        or sheet.answer_to(Pair(ranked[i - 1].project.id, ranked[i].project.id)) is not none
    }
  }

  // Nor while a project misses the prize by one place, and was never beside the last winner listed.
  claim if result == :ready {
    every i in 1..ranked.size {
      if ranked[i - 1].place <= sheet.prize_places < ranked[i].place {
        every runner_up in ranked {
          runner_up.place != ranked[i].place
            or sheet.answer_to(Pair(ranked[i - 1].project.id, runner_up.project.id)) is not none
        }
      }
    }
  }

  // Without this, the first claim takes a long search.
  prove ranking.unranked(sheet).is_empty()
    == every _, project in sheet.projects { project.is_withdrawn or project.marks.is_finished() }

  // The runners-up are all listed after the last winner.
  prove every i in 0..ranked.size {
    every j in 0..i { ranked[j].place <= ranked[i].place }
  }

  if sheet.contenders().is_empty() { return :nothing_ranked }
  left = count_chores(sheet)
  if left == no_chores { :ready } else { :chores_left(left) }
}

fn count_chores(sheet: Sheet) -> Chores {
  looks = prizes.second_looks(sheet).map(look => sheet.in_order(look.pair()))
  Chores {
    flags: flags.to_settle(sheet).size,
    questions: questions.waiting(sheet).count(pair => not looks.has(pair)),
    second_looks: looks.size,
    unfinished: ranking.unranked(sheet).size,
  }
}
