// The sheet as it's kept in this browser, and the only place where the page changes it.
import storage
import ../rules/flags
import ../rules/marks { Criterion, Mark }
import ../rules/questions
import ../rules/sample
import ../rules/sheet { Answer, Id, Pair, Sheet }

pub const sample_morning = sample.morning()

// A phone may kill the browser between posters, and the area :unsent survives that.
live saved = storage.slot("steady-scores", sample_morning, area: :unsent)

pub live current = @saved.value
pub live is_unreadable = @saved.is_unreadable
pub live is_sample = names(@current) == names(sample_morning)
pub live open_flags = flags.raised(@current)
pub live waiting = questions.waiting(@current)

fn names(sheet: Sheet) -> List<Text> { sheet.projects.map((_, project) => project.name) }

pub fn set_mark(id: Id, criterion: Criterion, mark: Mark?) {
  @saved.change(it => it.set_mark(id, criterion, mark))
}

pub fn describe(id: Id, name: Str, note: Str) { @saved.change(it => it.describe(id, name, note)) }

pub fn answer(pair: Pair, stronger: Answer) { @saved.change(it => it.answer(pair, stronger)) }

pub fn add(new_names: [Text]) {
  @saved.change(it => {
    for name in new_names { it.add(name) }
  })
}

pub fn remove(id: Id) { @saved.change(it => it.remove(id)) }

pub fn replace_with(sheet: Sheet) { @saved.set(sheet) }
