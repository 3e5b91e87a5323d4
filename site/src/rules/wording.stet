// The sentences in which the page says what it has worked out.
import ./flags { Comparison }

pub data Finding { headline: Text, detail: Text }

pub fn verdict(comparison: Comparison) -> Finding {
  choice = comparison.preference() else return Finding {
    headline: "Too close to call",
    detail: "You preferred neither, so there’s no flag.",
  }

  outcome = match (choice.preferred.marks.total(), choice.other.marks.total()) {
    (some(ours), some(theirs)) if ours > theirs => "and it leads {ours} to {theirs}"
    (some(ours), some(theirs)) if ours < theirs => "but it trails {ours} to {theirs}"
    (some(ours), some(_)) => "but they’re tied at {ours}"
    else => "but it can’t lead until both are finished"
  }

  Finding {
    headline: if comparison.is_flagged() { "Your marks disagree" } else { "Your marks agree" },
    detail: "You preferred {choice.preferred.name}, {outcome}.",
  }
}
