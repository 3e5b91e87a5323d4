// Where things go on the chart of the morning: finishing order across, and totals up.
import unicode
import ./flags
import ./marks { Total }
import ./sheet { Id, OrderedPair, Sheet }
import ./titles

pub const baseline = 172
pub const label_top = baseline + 6

const least_height = 268
const longest_slanted = 94
const least_width = 360
const least_spacing = 25
const left = 44
const right = 18
const highest = 24
const lowest = 152

pub data Dot { key id: Id, label: Text, label_length: Int, total: Total, x: Int, y: Int }
pub data Link { key pair: OrderedPair, from: Dot, to: Dot, is_flagged: Bool }

pub data Plot {
  width: Int,
  height: Int,
  // If one label would slant off the chart's edge, they all stand upright.
  has_upright_labels: Bool,
  dots: List<Dot>,
  links: List<Link>,
}

pub fn of(sheet: Sheet) -> Plot? {
  finished = sheet.finished().sorted_by(each => each.turn)
  totals = finished.map(each => each.total)
  (worst, best) = (try totals.min(), try totals.max())
  gaps = finished.size - 1
  width = max(least_width, left + gaps * least_spacing + right)

  names = sheet.names()
  var dots = List<Dot>()
  for i, each in finished {
    x = between(left, width - right, i, gaps)
    y = between(lowest, highest, each.total - worst, best - worst)
    label = titles.label(each.project.name, names)
    dots.push(Dot {
      id: each.project.id,
      label,
      label_length: length_of(label),
      total: each.total,
      x,
      y,
    })
  }

  longest = try dots.map(dot => dot.label_length).max()
  has_upright_labels = not dots.all(can_slant)
  height = if has_upright_labels {
    max(least_height, label_top + longest + 4)
  } else {
    least_height
  }

  Plot { width, height, has_upright_labels, links: links(sheet, dots), dots }
}

// At 66 degrees, a label reaches left by 0.41 of its length, and by the height of its letters.
fn can_slant(dot: Dot) -> Bool {
  dot.label_length <= longest_slanted and dot.label_length * 41 / 100 + 10 <= dot.x
}

// Phones have different fonts, so the chart draws each label to exactly this length. It only has to
// be near the natural one for the letters to look right.
fn length_of(label: Str) -> Int {
  var tenths = 0
  for letter in unicode.graphemes(label) {
    tenths += if "fijlrtI .,:;'’!()-".contains(letter) {
      30
    } else if "mwMW@%…—".contains(letter) {
      90
    } else if letter != unicode.lower(letter) {
      70
    } else {
      55 * unicode.display_width(letter)
    }
  }

  tenths.ceil_div(10)
}

fn links(sheet: Sheet, dots: [Dot]) -> List<Link> {
  flags.answered(sheet).filter_map(comparison => {
    from = try dots.first_where(dot => dot.id == comparison.earlier.id)
    to = try dots.first_where(dot => dot.id == comparison.later.id)
    Link { pair: comparison.pair, from, to, is_flagged: comparison.is_flagged() }
  })
}

// The point that's `part` out of `whole` of the way along. With no range, that's the middle.
fn between(start: Int, end: Int, part: Int, whole: Int) -> Int {
  if whole == 0 { (start + end) / 2 } else { start + (end - start) * part / whole }
}
