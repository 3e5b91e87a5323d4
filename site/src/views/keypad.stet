// The panel at the bottom of the screen where one project is marked.
import icons { Icon }
import ../rules/marks { Criterion, top_total }
import ../rules/sheet { Cell, Project }
import ../rules/wording
import ../state/entry
import ../state/roster
import ../state/store
import ./keys { Keys }
import ./parts { Figure }
import ./tap_guard { GuardedBy, tap_pause }

pub view Keypad(project: Project, criterion: Criterion) {
  live pause = tap_pause(after_dialogs: true)

  task pause_for_each_project {
    restart on project.id

    @pause.begin()
  }

  <section class="keypad" aria-label="Keypad" on.keydown.escape={entry.close()}>
    <GuardedBy pause={@pause}>
      <Heading project={project}/>
      <input
        key={project.id}
        aria-label="Words to remember it by"
        placeholder="A few words to remember it by"
        autocomplete="off"
        enterkeyhint="done"
        value={project.note}
        on.input={store.set_note(project.id, value)}
        on.keydown.enter.prevent={Window.focus("criterion-{criterion.name}")}
      />
      <Criteria project={project} chosen={criterion}/>
      <Keys
        label="{criterion.label} mark"
        cell={Cell { id: project.id, criterion }}
        on.fill={entry.move_on()}
      />
      <footer class="actions">
        <button on.click={entry.close()}><Icon name={icons.chevron_down}/>"Close"</button>
        if entry.up_next is some(next) {
          <button
            class="main"
            class.primary={project.marks.is_finished()}
            on.click={entry.start(next)}
          >
            <span>"Next: {next.name}"</span><Icon name={icons.arrow_right}/>
          </button>
        } else {
          <button class="main" on.click={roster.start_adding()}>
            <Icon name={icons.plus}/>"Add another project"
          </button>
        }
      </footer>
    </GuardedBy>
  </section>
}

view Heading(project: Project) {
  <header>
    <h2>{project.name}</h2>
    <button
      class="ghost icon"
      aria-label="Rename or remove"
      on.click={roster.open(:editing(project.id))}
    >
      <Icon name={icons.pencil}/>
    </button>
    <p role="status">
      if project.marks.total() is some(total) {
        <strong>"{total}"</strong>" of {top_total}"
      } else if project.is_withdrawn {
        "Out"
      } else {
        {wording.marks_to_go(project.marks)}
      }
    </p>
  </header>
}

view Criteria(project: Project, chosen: Criterion) {
  <div class="criteria" role="group" aria-label="Criterion">
    for criterion in Criterion.all {
      <button
        id="criterion-{criterion.name}"
        class="plain"
        aria-pressed={criterion == chosen}
        autofocus={criterion == chosen}
        on.click={entry.point_at(Cell { id: project.id, criterion })}
      >
        <small>"{criterion.label} "</small>
        <strong><Figure number={project.marks.get(criterion)}/></strong>
      </button>
    }
  </div>
  <p class="prompt">{chosen.prompt}</p>
}
