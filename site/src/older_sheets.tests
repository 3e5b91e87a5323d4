// Sheets as earlier versions of the page saved them, oldest first. Each has to go on opening.

// The page saved this when a wiped project still kept its turn. She had wiped Ants.
pub const wiped_with_its_turn = `{"projects":[`
  + `[1,{"id":1,"name":"Ants","note":"tiny farm","marks":{},"turn":1}],`
  + `[2,{"id":2,"name":"Bees","note":"",`
  + `"marks":{"question":6,"method":6,"analysis":6,"interview":6},"turn":2}]],`
  + `"answers":[[{"earlier":1,"later":2},"earlier"]],"next_id":3,"next_turn":3}`

// The page saved this before it kept totals, or had a number of prize places.
pub const before_kept_totals = `{"projects":[`
  + `[15,{"id":15,"name":"The Effect of Salinity on Brine Shrimp Hatching",`
  + `"note":"six tanks, all counted by hand",`
  + `"marks":{"question":7,"method":7,"analysis":7,"interview":7},"turn":1}],`
  + `[16,{"id":16,"name":"The Effect of Soil pH on Radish Growth",`
  + `"note":"six tanks, all counted by hand",`
  + `"marks":{"question":7,"method":7,"analysis":6,"interview":6},"turn":2}]],`
  + `"answers":[[{"earlier":15,"later":16},"later"]],"next_id":17,"next_turn":3}`

// The page saved this before a project could be withdrawn.
pub const before_withdrawing = `{"projects":[[15,{"id":15,"name":"Ants","note":"",`
  + `"marks":{"question":7,"method":7,"analysis":7,"interview":7},"turn":1}]],`
  + `"answers":[],"kept_totals":[],"prize_places":3,"next_id":16,"next_turn":2}`
