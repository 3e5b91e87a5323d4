// Small pieces that several screens draw.
import icons { Icon }
import extra/data_table
import ../rules/flags
import ../rules/sheet { Project }
import ../rules/titles
import ../state/comparing
import ../state/entry
import ../state/store

// A judge wants all of her projects in one list, so a table's first page holds every row.
pub const one_page = data_table.Query { page_size: u32.max_value() }

// A mark or a total. One that's missing is a dash, so that it can't be read as a zero.
pub view Figure(number: Int?) {
  if number is some(given) { "{given}" } else { "–" }
}

// Both rows of a flag carry its number, which shows which rows belong together.
pub view FlagBadge(numbers: [Int]) {
  live listed = numbers.map(number => "{number}").join(",")

  <span class="flag" role="img" aria-label="Flag {@listed}">
    <Icon name={icons.flag}/><span>{@listed}</span>
  </span>
}

pub view NameCell(project: Project) {
  live name = project.name
  live is_alike = titles.begins_like_another(@name, store.names)

  <div class="name-cell" class.alike={@is_alike}>
    <button id="project-{project.id}" class="plain project" on.click={entry.start(project)}>
      <Words project={project}/>
    </button>
    <RowFlags project={project}/>
  </div>
}

// A row's flags, if it has any. A tap opens the first of them.
view RowFlags(project: Project) {
  first = store.open_flags.first_where(flag => flag.pair.has(project.id)) else return

  <button
    class="plain row-flags"
    aria-label="Settle the flag on {project.name}"
    on.click={comparing.open(first.pair.unordered())}
  >
    <FlagBadge numbers={flags.numbers_on(store.open_flags, project.id)}/>
  </button>
}

pub view Words(project: Project) {
  <span class="words"><strong>{project.name}</strong>" "<small>{project.note}</small></span>
}
