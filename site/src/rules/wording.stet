// The sentences in which the page says what it has worked out.
import ./drift { Reading }
import ./flags { Comparison, Preference }
import ./marks { Marks }
import ./prizes { SecondLook }
import ./ranking { Placing }
import ./readiness { Chores }
import ./sheet { Sheet }

pub data Finding { headline: Text, detail: Text }

// `circle` has the picks of any circle that starts with this one (circles.stet).
pub fn verdict(comparison: Comparison, circle: [Preference]) -> Finding {
  // If she preferred neither, she's told of any lead that her marks give, and of no other.
  spec no_flag = "You preferred neither, so there’s no flag."
  claim if comparison.answer == :too_close {
    match (comparison.earlier.marks.total(), comparison.later.marks.total()) {
      (some(first), some(second)) if first > second => result.detail
        == "{no_flag} Your marks put {comparison.earlier.name} {first - second} ahead."
      (some(first), some(second)) if second > first =>
        result.detail == "{no_flag} Your marks put {comparison.later.name} {second - first} ahead."
      else => result.detail == no_flag
    }
  }

  choice = comparison.preference() else return Finding {
    headline: "Too close to call",
    detail: "You preferred neither, so there’s no flag.{lead(comparison)}",
  }

  outcome = match (choice.preferred.marks.total(), choice.other.marks.total()) {
    (some(ours), some(theirs)) if ours > theirs => "and it leads {ours} to {theirs}"
    (some(ours), some(theirs)) if ours < theirs => "but it trails {ours} to {theirs}"
    (some(ours), some(_)) => "but they’re tied at {ours}"
    else => "but it can’t lead until both are finished"
  }

  headline = if not circle.is_empty() {
    "A pick has to change"
  } else if comparison.is_flagged() {
    "Your marks disagree"
  } else {
    "Your marks agree"
  }

  Finding { headline, detail: "You preferred {choice.preferred.name}, {outcome}." }
}

// A sentence to add, if the marks put one of them ahead.
fn lead(comparison: Comparison) -> Text {
  first = comparison.earlier.marks.total() else return ""
  second = comparison.later.marks.total() else return ""
  if first == second { return "" }
  leader = if first > second { comparison.earlier } else { comparison.later }
  " Your marks put {leader.name} {(first - second).abs()} ahead."
}

pub fn marks_to_go(marks: Marks) -> Text {
  "{marks.blanks().size.with_noun("mark", "marks")} to go"
}

pub fn place(placing: Placing) -> Text {
  if placing.is_tied { "={placing.place}" } else { "{placing.place}" }
}

pub fn both_names(look: SecondLook) -> Text { "{look.upper.name} and {look.lower.name}" }

pub fn ranking_summary(sheet: Sheet) -> Finding {
  // This carries the claims about readiness on to the headline that she sees.
  claim (result.headline == "Ready to hand in") == (readiness.of(sheet) == :ready)

  match readiness.of(sheet) {
    :nothing_ranked => Finding {
      headline: "Nothing to rank yet",
      detail: "A project is ranked once it has all four marks.",
    }
    :chores_left(chores) => Finding { headline: "Before you hand it in", detail: listed(chores) }
    :ready => Finding {
      headline: "Ready to hand in",
      detail: if ranking.withdrawn(sheet).is_empty() {
        "Every project is finished, and no flag is up."
      } else {
        "Every project is finished or withdrawn, and there’s nothing to settle."
      },
    }
  }
}

fn listed(chores: Chores) -> Text {
  [
    counted(chores.flags, "flag to settle", "flags to settle"),
    counted(chores.questions, "comparison to make", "comparisons to make"),
    counted(chores.second_looks, "second look", "second looks"),
    counted(chores.unfinished, "project to finish", "projects to finish"),
  ]
    .filter_map(part => part)
    .join(" · ")
}

fn counted(count: Size, one: Str, many: Str) -> Text? {
  if count == 0 { none } else { count.with_noun(one, many) }
}

pub fn drift_summary(reading: Reading) -> Finding {
  spec more_harder = reading.harder - reading.softer
  claim (result.headline == "You may be marking harder") == (more_harder >= 3)
  claim (result.headline == "Leaning a little harder") == (1 <= more_harder <= 2)
  claim (result.headline == "Leaning a little softer") == (-2 <= more_harder <= -1)
  claim (result.headline == "You may be marking softer") == (more_harder <= -3)
  claim (result.headline == "Holding steady")
    == (reading.harder == 0 and reading.softer == 0 and reading.steady > 0)

  harder = "Later work that you preferred was marked no higher than earlier work."
  softer = "Earlier work that you preferred was marked no higher than later work."
  (headline, detail) = match reading.trend() {
    :harder => ("You may be marking harder", harder)
    :a_little_harder => ("Leaning a little harder", harder)
    :softer => ("You may be marking softer", softer)
    :a_little_softer => ("Leaning a little softer", softer)
    :both_ways => ("No clear drift", "Your picks lean both ways.")
    :steady => ("Holding steady", "None of your picks leans harder or softer.")
    :unknown => ("Too early to tell", "Finish two projects, and say which was stronger.")
  }

  Finding { headline, detail }
}

// A pick's kept totals, its own first, and whether she has since settled what they showed.
pub fn kept_totals(comparison: Comparison) -> Text? {
  kept = try comparison.kept_totals
  was = match try comparison.answer {
    :earlier => "was {kept.earlier} to {kept.later}"
    :later => "was {kept.later} to {kept.earlier}"
    :too_close => return none
  }

  if drift.is_settled(comparison) { "{was} · settled" } else { was }
}
