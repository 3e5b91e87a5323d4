// The sentences in which the page says what it has worked out.
import ./drift { Reading }
import ./flags { Comparison }
import ./marks { Marks }
import ./prizes { SecondLook }
import ./questions
import ./ranking { Placing }
import ./sheet { Pair, Sheet }

pub data Finding { headline: Text, detail: Text }

pub fn verdict(comparison: Comparison) -> Finding {
  // If she preferred neither, she's told of any lead that her marks give, and of no other.
  spec no_flag = "You preferred neither, so there’s no flag."
  claim if comparison.answer == :too_close {
    match (comparison.earlier.marks.total(), comparison.later.marks.total()) {
      (some(first), some(second)) if first > second => result.detail
        == "{no_flag} Your marks put {comparison.earlier.name} {first - second} ahead."
      (some(first), some(second)) if second > first =>
        result.detail == "{no_flag} Your marks put {comparison.later.name} {second - first} ahead."
      else => result.detail == no_flag
    }
  }

  choice = comparison.preference() else return Finding {
    headline: "Too close to call",
    detail: "You preferred neither, so there’s no flag.{lead(comparison)}",
  }

  outcome = match (choice.preferred.marks.total(), choice.other.marks.total()) {
    (some(ours), some(theirs)) if ours > theirs => "and it leads {ours} to {theirs}"
    (some(ours), some(theirs)) if ours < theirs => "but it trails {ours} to {theirs}"
    (some(ours), some(_)) => "but they’re tied at {ours}"
    else => "but it can’t lead until both are finished"
  }

  Finding {
    headline: if comparison.is_flagged() { "Your marks disagree" } else { "Your marks agree" },
    detail: "You preferred {choice.preferred.name}, {outcome}.",
  }
}

// A sentence to add, if the marks put one of them ahead.
fn lead(comparison: Comparison) -> Text {
  first = comparison.earlier.marks.total() else return ""
  second = comparison.later.marks.total() else return ""
  if first == second { return "" }
  leader = if first > second { comparison.earlier } else { comparison.later }
  " Your marks put {leader.name} {(first - second).abs()} ahead."
}

pub fn marks_to_go(marks: Marks) -> Text {
  "{marks.blanks().size.with_noun("mark", "marks")} to go"
}

pub fn place(placing: Placing) -> Text {
  if placing.is_tied { "={placing.place}" } else { "{placing.place}" }
}

pub fn both_names(look: SecondLook) -> Text { "{look.upper.name} and {look.lower.name}" }

pub fn readiness(sheet: Sheet) -> Finding {
  claim (result.headline == "Ready to hand in")
    == ((any _, project in sheet.projects { not project.is_withdrawn })
      and flags.to_settle(sheet).is_empty()
      and questions.waiting(sheet).is_empty()
      and prizes.second_looks(sheet).is_empty()
      and every _, project in sheet.projects {
        project.is_withdrawn or project.marks.is_finished()
      })

  // The harm: she's told it's ready while a prize rests on two that were never side by side.
  spec ranked = ranking.placings(sheet)
  claim if result.headline == "Ready to hand in" {
    every i in 1..ranked.size {
      ranked[i - 1].place > sheet.prize_places
        or sheet.answer_to(Pair { earlier: ranked[i - 1].project.id, later: ranked[i].project.id })
          is not none
    }
  }

  // Nor while a project misses the prize by one place, and was never beside the last winner listed.
  claim if result.headline == "Ready to hand in" {
    every i in 1..ranked.size {
      if ranked[i - 1].place <= sheet.prize_places < ranked[i].place {
        every runner_up in ranked {
          runner_up.place != ranked[i].place
            or sheet.answer_to(Pair {
              earlier: ranked[i - 1].project.id,
              later: runner_up.project.id,
            }) is not none
        }
      }
    }
  }

  // Without this, the first claim takes a long search.
  prove ranking.unranked(sheet).is_empty()
    == every _, project in sheet.projects { project.is_withdrawn or project.marks.is_finished() }

  // The runners-up are all listed after the last winner.
  prove every i in 0..ranked.size {
    every j in 0..i { ranked[j].place <= ranked[i].place }
  }

  if sheet.contenders().is_empty() {
    return Finding {
      headline: "Nothing to rank yet",
      detail: "A project is ranked once it has all four marks.",
    }
  }

  // A pair that's both a waiting question and a second look is only counted as a second look.
  looks = prizes.second_looks(sheet).map(look => sheet.in_order(look.pair()))
  chores = [
    (flags.to_settle(sheet).size, "flag to settle", "flags to settle"),
    (
      questions.waiting(sheet).count(pair => not looks.has(pair)),
      "comparison to make",
      "comparisons to make",
    ),
    (looks.size, "second look", "second looks"),
    (ranking.unranked(sheet).size, "project to finish", "projects to finish"),
  ]
  left = chores.filter(chore => chore.0 > 0).map(((count, one, many)) => count.with_noun(one, many))
  if left.is_empty() {
    Finding {
      headline: "Ready to hand in",
      detail: if ranking.withdrawn(sheet).is_empty() {
        "Every project is finished, and no flag is up."
      } else {
        "Every project is finished or withdrawn, and there’s nothing to settle."
      },
    }
  } else {
    Finding { headline: "Before you hand it in", detail: left.join(" · ") }
  }
}

// One or two picks are thin evidence.
const telling_lead = 3

pub fn drift_summary(reading: Reading) -> Finding {
  spec more_harder = reading.harder - reading.softer
  claim (result.headline == "You may be marking harder") == (more_harder >= 3)
  claim (result.headline == "Leaning a little harder") == (1 <= more_harder <= 2)
  claim (result.headline == "Leaning a little softer") == (-2 <= more_harder <= -1)
  claim (result.headline == "You may be marking softer") == (more_harder <= -3)
  claim (result.headline == "Holding steady")
    == (reading.harder == 0 and reading.softer == 0 and reading.steady > 0)

  is_telling = (reading.harder - reading.softer).abs() >= telling_lead
  (headline, detail) = if reading.harder > reading.softer {
    (
      if is_telling { "You may be marking harder" } else { "Leaning a little harder" },
      "Later work that you preferred was marked no higher than earlier work.",
    )
  } else if reading.softer > reading.harder {
    (
      if is_telling { "You may be marking softer" } else { "Leaning a little softer" },
      "Earlier work that you preferred was marked no higher than later work.",
    )
  } else if reading.harder > 0 {
    ("No clear drift", "Your picks lean both ways.")
  } else if reading.steady > 0 {
    ("Holding steady", "None of your picks leans harder or softer.")
  } else {
    ("Too early to tell", "Finish two projects, and say which was stronger.")
  }

  Finding { headline, detail }
}

// A pick's kept totals, its own first, and whether she has since settled what they showed.
pub fn kept_totals(comparison: Comparison) -> Text? {
  kept = try comparison.kept_totals
  was = match try comparison.answer {
    :earlier => "was {kept.earlier} to {kept.later}"
    :later => "was {kept.later} to {kept.earlier}"
    :too_close => return none
  }

  if drift.shows_drift(comparison) and not comparison.is_flagged() {
    "{was} · settled"
  } else {
    was
  }
}
