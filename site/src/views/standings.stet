// The ranking that she'll hand in, and whatever stands in its way.
import fields
import icons { Icon }
import extra/data_table
import ../rules/prizes
import ../rules/ranking { Placing }
import ../rules/sheet { most_prize_places }
import ../rules/wording
import ../state/comparing
import ../state/store
import ./parts { NameCell, one_page }

data Row { placing: Placing }
Row is fields.Fields

pub view Standings() {
  live placings = ranking.placings(store.current)
  live status = wording.ranking_summary(store.current)

  <div class="screen">
    <hgroup class="summary" class.flagged={not store.to_settle.is_empty()}>
      <h2>{@status.headline}</h2>
      <p>{@status.detail}</p>
    </hgroup>
    <PrizeSetting/>
    <SecondLooks/>
    if not @placings.is_empty() { <Ranked placings={@placings}/> }
    <Unranked/>
    <Withdrawn/>
  </div>
}

view PrizeSetting() {
  <label class="prize-places">
    "Prize places"
    <select value={store.current.prize_places} on.change={store.set_prize_places(value)}>
      for places in 0..=most_prize_places { <option value={places}>"{places}"</option> }
    </select>
  </label>
}

view SecondLooks() {
  live due = prizes.second_looks(store.current)

  if @due.is_empty() { return }
  <h3>"Second looks at the prize places"</h3>
  <ul class="second-looks">
    for look in @due key look.pair() {
      <li>
        <button class="plain" on.click={comparing.open(look.pair())}>
          <Icon name={icons.scale}/>
          <span>{wording.both_names(look)}</span>
          <Icon name={icons.chevron_right}/>
        </button>
      </li>
    }
  </ul>
}

view Ranked(placings: List<Placing>) {
  live columns = [
    data_table.column("place", "Place", has_data: false),
    data_table.column("project", "Project", has_data: false),
    data_table.column("total", "Total", has_data: false),
  ]
  live rows = placings.map(placing => Row { placing })
  live table = data_table.table(@rows, row => "{row.placing.project.id}", @columns, one_page)

  <data_table.Table table={@table} label="Ranked projects" cards={false} class="sheet-table ranked">
    view cell(row, field) {
      placing = row.placing
      match field {
        "place" => <span class="place" class.podium={prizes.wins(store.current, placing)}>
          {wording.place(placing)}
        </span>
        "project" => <NameCell project={placing.project}/>
        else => <span class="total">"{placing.total}"</span>
      }
    }
  </data_table.Table>
}

view Unranked() {
  live projects = ranking.unranked(store.current)

  if @projects.is_empty() { return }
  <h3>"Unranked until finished"</h3>
  <ul class="unranked">
    for project in @projects {
      <li>
        <NameCell project={project}/>
        <small class="to-go">{wording.marks_to_go(project.marks)}</small>
      </li>
    }
  </ul>
}

view Withdrawn() {
  live projects = ranking.withdrawn(store.current)

  if @projects.is_empty() { return }
  <h3>"Withdrawn"</h3>
  <ul class="withdrawn">
    for project in @projects { <li><NameCell project={project}/></li> }
  </ul>
}
