import test_tabs { css, open_tab }

with test_tabs

test "the grid totals the finished projects, and only those" {
  tab = open_tab("/")
  expect tab.texts(css(".grid .total")).join(" ") == "30 33 24 27 37 18 31 22 26 20 32 – – –"
  expect tab.is_visible("11 of 14 finished")
}

test "both rows of a flag are flagged, and the criteria where they differ stand out" {
  tab = open_tab("/")
  expect tab.texts(css("tr:has(.flag) strong"))
    == ["Paper Plane Wings", "Lemon Battery", "Ice-Melt Salts", "Bird Feeder Colors"]
  expect tab.texts(css(".grid .disputed")).join(" ") == "7 9 8 6 6 7 8 7"
}
