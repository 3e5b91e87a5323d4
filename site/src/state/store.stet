// The sheet as it's kept in this browser, and the only place where the page changes it.
import json { Json }
import storage
import ../rules/flags
import ../rules/marks { Criterion, Mark }
import ../rules/questions
import ../rules/sample
import ../rules/sheet { Answer, Id, Pair, Sheet }

data Saved { sheet: Sheet, is_sample: Bool }
Saved is Json

const sample_morning = Saved { sheet: sample.morning(), is_sample: true }

// A phone may kill the browser between posters, and the area :unsent survives that.
live saved = storage.slot("steady-scores", sample_morning, area: :unsent)

pub live current = @saved.value.sheet
pub live open_flags = flags.raised(@current)
pub live waiting = questions.waiting(@current)

pub fn set_mark(id: Id, criterion: Criterion, mark: Mark?) {
  @saved.change(it => it.sheet.set_mark(id, criterion, mark))
}

pub fn describe(id: Id, name: Str, note: Str) {
  @saved.change(it => it.sheet.describe(id, name, note))
}

pub fn answer(pair: Pair, stronger: Answer) { @saved.change(it => it.sheet.answer(pair, stronger)) }
