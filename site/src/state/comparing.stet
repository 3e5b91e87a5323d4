// Which two projects are side by side on the screen.
import ../rules/flags
import ../rules/questions
import ../rules/sheet { Id, Pair }
import ./store

var pair: Pair? = none

pub live shown = if @pair is some(pair) { flags.comparison(store.current, pair) } else { none }

// If another tab removes one of the projects and then undoes that, the comparison stays closed.
task close_when_gone {
  run while @pair is not none and @shown is none

  close()
}

pub fn open(chosen: Pair) { @pair = chosen }

pub fn ask_about(id: Id) {
  if questions.question_for(store.current, id) is some(question) { open(question) }
}

pub fn close() { @pair = none }
