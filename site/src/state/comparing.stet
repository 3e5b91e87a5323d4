// Which two projects are side by side on the screen.
import ../rules/flags { Comparison }
import ../rules/questions
import ../rules/sheet { Id, Pair, Sheet }
import ./store

var pair: Pair? = none

pub live shown = if @pair is some(pair) { to_show(store.current, pair) } else { none }

// She can look back at an answer about a withdrawn project, but isn't asked for a new one.
fn to_show(sheet: Sheet, chosen: Pair) -> Comparison? {
  found = try flags.comparison(sheet, chosen)
  if found.answer is none and found.has_withdrawn() { none } else { found }
}

// If another tab removes or withdraws one of the projects and then undoes that, it stays closed.
task close_when_gone {
  run while @pair is not none and @shown is none

  close()
}

pub fn open(chosen: Pair) { @pair = chosen }

pub fn ask_about(id: Id) {
  if questions.question_for(store.current, id) is some(question) { open(question.unordered()) }
}

pub fn close() { @pair = none }
