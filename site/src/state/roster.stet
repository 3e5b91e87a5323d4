// Adding, editing and removing projects, and starting the sheet over.
import storage
import unicode
import widgets/dialog
import ../rules/sample
import ../rules/sheet { Id, Project, Sheet }
import ./entry
import ./saving
import ./screens
import ./store

pub type Form = adding | editing(Id)

pub var form: Form? = none

// The list that she's typing. A phone may discard the tab while she looks up the next name.
live saved_draft = storage.slot<Text>("steady-scores-draft", "", area: :unsent, shows_notice: false)

pub live draft = @saved_draft.value

// Another tab can remove the project that she's editing.
task close_when_gone {
  run while @form is some(:editing(id)) and not store.current.projects.has(id)

  remove.stop()
  close()
}

pub fn open(chosen: Form) { @form = chosen }

pub fn close() { @form = none }

pub fn set_draft(text: Str) { @saved_draft.set(text) }

pub fn names_in(text: Str) -> List<Text> {
  text.lines().map(line => Text(unicode.trim(line))).filter(name => not name.is_empty())
}

pub fn start_adding() {
  if holds_the_sample() { start_new_sheet() } else { open(:adding) }
}

pub action add(names: List<Text>) {
  skip if running

  // Another tab can bring the sample back while her form is open.
  if holds_the_sample() {
    if not await clear_sheet() { return }
  }

  store.add(names)
  set_draft("")
  screens.show(:marks)
  close()

  // A judge who adds a single project is standing at its poster, so the keypad opens on it.
  if names.size == 1 and store.current.projects.values().last() is some(added) {
    entry.start(added)
  }
}

pub action remove(project: Project) {
  skip if running

  detail = "Its marks go too, and so do any answers and flags about it."
  if await dialog.confirm(
    "Remove {project.name}?",
    detail,
    accept: "Remove",
    is_destructive: true,
  ) {
    store.remove(project.id, project.name)
    entry.close()
    close()
  }
}

pub action start_new_sheet() {
  skip if running

  if await clear_sheet() { open(:adding) }
}

// Returns false if she declines.
fn clear_sheet() -> Bool {
  if not await may_replace("Start a new sheet?") { return false }
  store.replace_with(Sheet())
  entry.close()
  true
}

pub action load_sample() {
  skip if running

  if await may_replace("Load the sample morning?") {
    store.replace_with(sample.morning)
    entry.close()
  }
}

// She's asked first, unless the sheet holds no work of hers.
fn may_replace(question: Str) -> Bool {
  if not holds_her_work() { return true }
  detail = "This erases every project, mark and answer on the sheet."
  await dialog.confirm(question, detail, accept: "Erase the sheet", is_destructive: true)
}

// These two ask about the newest saved sheet, which this tab may not have seen yet.
fn holds_her_work() -> Bool {
  saving.catch_up()
  sample.has_her_work(store.current)
}

fn holds_the_sample() -> Bool {
  saving.catch_up()
  store.is_sample
}
