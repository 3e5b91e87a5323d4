// Real titles often begin alike, so cutting off their ends can make two of them look the same.

// A row of the grid has room for this many characters, even beside several flags on a small phone.
const always_shown = 4

pub fn begins_like_another(name: Str, names: [Text]) -> Bool {
  opening = name.first_chars(always_shown)
  names.any(
    other => other != name and other.first_chars(always_shown).equals_no_case_ascii(opening)
  )
}
