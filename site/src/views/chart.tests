// Each label lies wholly inside the chart, and tells its project from the others.
import test_tabs { BrowserTab, css }
import ../judge { mark, mark_and_prefer, open_phone, start_own_sheet, text_of, turn_to }

with test_tabs

fn labels_outside(tab: BrowserTab) -> List<Text> {
  (chart, labels) = (tab.bounding_box(css(".chart")), tab.texts(css(".chart .label")))
  var outside = List<Text>()
  for i, box in tab.bounding_boxes(css(".chart .label")) {
    fits_across = chart.x <= box.x and box.x + box.width <= chart.x + chart.width
    fits_down = chart.y <= box.y and box.y + box.height <= chart.y + chart.height
    if not (fits_across and fits_down) { outside.push(labels[i]) }
  }

  outside
}

test "names in capitals keep their first letters" {
  set_time_limit(120s)
  (width, height, listed) = each(
    (390, 844, "HOT WATER ON MOLDS\nICE WATER ON MOLDS\nTAP WATER ON MOLDS"),
    (360, 740, "MAGNETS AND WORMS\nBees\nClay"),
    (320, 568, "MAGNETS AND WORMS\nBees\nClay"),
  )
  names = listed.lines()
  tab = open_phone()
  tab.resize(width, height)
  start_own_sheet(tab, listed)
  mark(tab, names[0], "9 9 9 9")
  mark_and_prefer(tab, names[1], "8 8 8 8", names[0])
  mark_and_prefer(tab, names[2], "7 7 7 7", names[1])
  turn_to(tab, "Drift")
  expect text_of(tab, ".chart .label") == names.join(" | ") and labels_outside(tab) == []
}
