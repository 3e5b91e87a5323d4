// Real titles often begin alike, so cutting off their ends can make two of them look the same.

// A row of the grid has room for this many characters, even beside several flags on a small phone.
const always_shown = 4

const longest_label = 18

pub fn begins_like_another(name: Str, names: [Text]) -> Bool {
  opening = name.first_chars(always_shown)
  names.any(
    other => other != name and other.first_chars(always_shown).equals_no_case_ascii(opening)
  )
}

// A name for the chart. A long one is cut to a part that no other name has, as near as can be to
// the word where it stops reading like them. If it has no such part, it's left whole.
pub fn label(name: Str, names: [Text]) -> Text {
  if name.char_count() <= longest_label { return name }
  others = names.filter(other => other != name)
  shared = others.map(other => name.common_prefix(other).size).max() else 0
  starts = word_starts(name)
  parting = starts.last_where(start => start <= shared) else 0
  for start in starts.sorted_by(each => (each - parting).abs()) {
    // An ellipsis is as wide as two letters.
    part = name[start..].first_chars(longest_label - if start > 0 { 4 } else { 2 })
    if others.any(other => other.contains(part)) { continue }
    return "{ellipsis(start > 0)}{part}{ellipsis(start + part.size < name.size)}"
  }

  name
}

fn word_starts(name: Str) -> List<Int> {
  var starts: List<Int> = [0]
  for at in 1..name.size {
    if name[at - 1] == ' ' { starts.push(at) }
  }

  starts
}

fn ellipsis(is_cut: Bool) -> Str {
  if is_cut { "…" } else { "" }
}
