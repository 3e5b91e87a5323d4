// Which screen is showing.
pub table Screen | label: Str {
  marks          | "Marks"
  ranking        | "Ranking"
}

pub var current = Screen.marks

pub fn show(screen: Screen) { @current = screen }
