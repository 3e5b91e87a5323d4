// Every project on one tight grid.
import fields
import extra/data_table
import ../rules/flags
import ../rules/marks { Criterion }
import ../rules/sheet { Cell, Project }
import ../state/entry
import ../state/store
import ./parts { Figure, NameCell, one_page }

data Row { project: Project }
Row is fields.Fields

fn grid_columns() -> List<data_table.Column> {
  [data_table.column("project.name", "Project", sortable: false)]
    + Criterion.all.map(each => data_table.column(each.name, each.short_label, has_data: false))
    + [data_table.column("total", "Total", has_data: false)]
}

pub view Grid() {
  if store.current.projects.is_empty() {
    <div class="empty">
      <h2>"A clean sheet"</h2>
      <p>"Add your projects all at once, or one by one as you reach each poster."</p>
    </div>
  } else {
    <MarksTable/>
  }
}

view MarksTable() {
  live rows = store.current.projects.map((_, project) => Row { project })
  live table = data_table.table(@rows, row => "{row.project.id}", grid_columns(), one_page)

  <data_table.Table table={@table} label="Marks" cards={false} class="sheet-table grid">
    view cell(row, field) {
      if Criterion.from_name(field) is some(criterion) {
        <MarkCell project={row.project} criterion={criterion}/>
      } else if field == "total" {
        <span class="total" class.out={row.project.is_withdrawn}>
          if row.project.is_withdrawn {
            "Out"
          } else {
            <Figure number={row.project.marks.total()}/>
          }
        </span>
      } else {
        <NameCell project={row.project}/>
      }
    }
  </data_table.Table>
}

view MarkCell(project: Project, criterion: Criterion) {
  live cell = Cell { id: project.id, criterion }
  live mark = project.marks.get(criterion)
  live is_disputed = flags.stands_out(store.open_flags, @cell)
  live spoken = (@mark.map(given => "{given}") else "blank")
    + if @is_disputed { ", flagged" } else { "" }

  <button
    class="plain mark"
    class.blank={@mark is none}
    class.disputed={@is_disputed}
    aria-label="{project.name}, {criterion.label}: {@spoken}"
    aria-current={entry.cursor == @cell}
    on.click={entry.point_at(@cell)}
  >
    <Figure number={@mark}/>
  </button>
}
