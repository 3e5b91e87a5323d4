// Small pieces that several screens draw.
import icons { Icon }
import extra/data_table

// A judge wants all of her projects in one list, so a table's first page holds every row.
pub const one_page = data_table.Query { page_size: u32.max_value() }

// A mark or a total. One that's missing is a dash, so that it can't be read as a zero.
pub view Figure(number: Int?) {
  if number is some(given) { "{given}" } else { "–" }
}

// Both rows of a flag carry its number, which shows which rows belong together.
pub view FlagBadge(number: Int) {
  <span class="flag" role="img" aria-label="Flag {number}">
    <Icon name={icons.flag}/>"{number}"
  </span>
}
