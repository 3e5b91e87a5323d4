// The forms for adding projects, and for renaming, withdrawing or removing one.
import unicode
import ../rules/sheet { Project }
import ../state/roster { Form }
import ../state/store
import ./bottom_sheet { BottomSheet }
import ./tap_guard { TapGuard }

pub view RosterForm(form: Form) {
  match form {
    :adding => <AddForm/>
    :editing(id) => if store.current.projects.get(id) is some(project) {
      <EditForm key={id} project={project}/>
    }
  }
}

view AddForm() {
  live names = roster.names_in(roster.draft)

  <BottomSheet label="New projects" on.close={roster.close()}>
    <form class="sheet-body" on.submit={roster.add(@names)}>
      <h2>"Which projects are yours?"</h2>
      <label>
        "One name on each line"
        <textarea
          autofocus
          value={roster.draft}
          on.input={roster.set_draft(value)}
          placeholder="Type one, or paste your whole list"
        ></textarea>
      </label>
      <div class="actions">
        <button type="button" on.click={roster.close()}>"Cancel"</button>
        <button class="main primary" disabled={@names.is_empty()}>
          if @names.is_empty() {
            "Add"
          } else {
            "Add {@names.size.with_noun("project", "projects")}"
          }
        </button>
      </div>
    </form>
  </BottomSheet>
}

view EditForm(project: Project) {
  var typed = project.name
  live name = Text(unicode.trim(@typed))

  fn save() {
    store.rename(project.id, @name)
    roster.close()
  }

  <BottomSheet label="Edit project" on.close={roster.close()}>
    <form class="sheet-body" on.submit={save()}>
      <header>
        <h2>"Edit project"</h2>
        <TapGuard><WithdrawButton project={project}/></TapGuard>
      </header>
      <label>"Name" <input autofocus autocomplete="off" value={edit @typed}/></label>
      <div class="actions">
        <button type="button" class="danger" on.click={roster.remove(project)}>"Remove…"</button>
        <button type="button" on.click={roster.close()}>"Cancel"</button>
        <button class="main primary" disabled={@name.is_empty()}>"Save"</button>
      </div>
    </form>
  </BottomSheet>
}

// Nothing else on the page may withdraw a project (app.stet), so keep this to its one button.
view WithdrawButton(project: Project) {
  fn press() {
    store.set_withdrawn(project.id, not project.is_withdrawn)
    roster.close()
  }

  <button type="button" class="withdraw" on.click={press()}>
    if project.is_withdrawn { "Bring back" } else { "Withdraw" }
  </button>
}
