// Which screen is showing.
pub table Screen | label: Str {
  marks          | "Marks"
  drift          | "Drift"
  ranking        | "Ranking"
}

pub var current = Screen.marks

pub fn show(screen: Screen) { @current = screen }
