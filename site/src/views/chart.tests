// The chart's dots and lines, and its labels, which lie wholly inside it and tell projects apart.
import json
import random
import test_tabs { BrowserTab, css }
import ../judge { go_to, mark, mark_and_prefer, rename, start_own_sheet, tap, text_of }
import ../phone { open_phone, open_screen, open_small_phone, reload_with }
import ../rules/examples { sheet_of_totals }

with test_tabs

test "the chart has each finished total, and joins the pairs that she compared" {
  tab = open_phone()
  go_to(tab, "Drift")
  expect tab.texts(css(".dot")).join(" ") == "30 33 24 27 37 18 31 22 26 20 32"
  expect text_of(tab, ".dot.flagged") == "33 | 27 | 26 | 32"
  expect tab.texts(css(".chart .label"))[3..5] == ["Lemon Battery", "Creek Microplast…"]
  expect tab.count(css(".chart path")) == 10 and tab.count(css(".chart path.flagged")) == 2

  // This line runs from Lemon Battery, fourth with 27, to Ice-Melt Salts, ninth with 26.
  expect tab.count(css(".chart path.flagged[d^='M133 92 '][d$=' 282 99']")) == 1
  expect text_of(tab, ".dot:has([cx='133'][cy='92'])") == "27"
}

fn labels_outside(tab: BrowserTab) -> List<Text> {
  (chart, labels) = (tab.bounding_box(css(".chart")), tab.texts(css(".chart .label")))
  var outside = List<Text>()
  for i, box in tab.bounding_boxes(css(".chart .label")) {
    fits_across = chart.x <= box.x and box.x + box.width <= chart.x + chart.width
    fits_down = chart.y <= box.y and box.y + box.height <= chart.y + chart.height
    if not (fits_across and fits_down) { outside.push(labels[i]) }
  }

  outside
}

test "names in capitals keep their first letters" {
  set_time_limit(120s)
  (width, height, listed) = each(
    (390, 844, "HOT WATER ON MOLDS\nICE WATER ON MOLDS\nTAP WATER ON MOLDS"),
    (360, 740, "MAGNETS AND WORMS\nBees\nClay"),
    (320, 568, "MAGNETS AND WORMS\nBees\nClay"),
  )
  names = listed.lines()
  tab = open_screen(width, height)
  start_own_sheet(tab, listed)
  mark(tab, names[0], "9 9 9 9")
  mark_and_prefer(tab, names[1], "8 8 8 8", names[0])
  mark_and_prefer(tab, names[2], "7 7 7 7", names[1])
  go_to(tab, "Drift")
  expect text_of(tab, ".chart .label") == names.join(" | ") and labels_outside(tab) == []
}

fn count_labels_at(tab: BrowserTab, degrees: Int) -> Int {
  tab.count(css(".chart .label[transform$='rotate(-{degrees})']"))
}

test "the labels slant, until one is too long to, and then they all stand upright" {
  set_time_limit(120s)
  tab = open_phone()
  go_to(tab, "Drift")
  expect count_labels_at(tab, 66) == 11
  rename(tab, "Soda Volcano", "HOT WATER ON MOLDS")
  go_to(tab, "Drift")
  expect tab.texts(css(".chart .label"))[5] == "HOT WATER ON MOLDS" and labels_outside(tab) == []
  expect count_labels_at(tab, 90) == 11
  tap(tab, "Undo")
  expect count_labels_at(tab, 66) == 11
}

test "the chart tells apart two long names that begin alike, within its own edges" {
  set_time_limit(120s)
  shrimp = "The Effect of Salinity on Brine Shrimp Hatching"
  (second, labels) = each(
    (Text("The Effect of Soil pH on Radish Growth"), Text("…Salinity on Br… | …Soil pH on Rad…")),
    (shrimp + " Rates", shrimp + " | …Hatching Rates"),
  )
  tab = open_small_phone()
  start_own_sheet(tab, "{shrimp}\n{second}\nAnts")
  mark(tab, shrimp, "7 7 7 7")
  mark_and_prefer(tab, second, "7 7 6 6", second)
  go_to(tab, "Drift")
  expect text_of(tab, ".chart .label") == labels and labels_outside(tab) == []
  for part in ["html", ".scroller"] { expect not tab.overflows_horizontally(css(part)) }
}

// These run from the narrowest letters to the widest, in several scripts.
const alphabets: List<List<Text>> = [
  ["i", "l", "."], ["a", "e", "r", "t"], ["H", "O", "T"], ["W", "M", "@", "m"], ["Щ", "Ж", "ю"],
  ["水", "植"], ["🌱", "👩‍🔬"], ["ش", "ض", "﷽"], ["e\u{301}", "Æ", "—"],
]

test "whatever the names, the screen and the length of the morning, every label is inside" {
  set_time_limit(120s)
  (width, height, size) = each((320, 568, 3), (568, 320, 1), (390, 844, 30), (1200, 800, 12))
  var rng = random.new(u64(width))
  tab = open_screen(width, height)
  for letters in alphabets {
    for longest in [9, 18, 40] {
      var sheet = sheet_of_totals(List.filled_by(size, _ => rng.below(41))), name = ""
      for id in 1..=size {
        // A name that's all within the next is shown whole.
        if id != 2 {
          name =
            List.filled_by(longest - rng.below(5), _ => letters[rng.below(letters.size)]).join("")
        }

        sheet.rename(id, if id == 2 { name + letters[0] } else { name })
      }

      reload_with(tab, json.encode(sheet))
      go_to(tab, "Drift")
      expect labels_outside(tab) == []
      expect Set.of(tab.texts(css(".chart .label"))).size == Set.of(sheet.names()).size
    }
  }
}
