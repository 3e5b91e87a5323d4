// The steps that Undo can take back. They're kept by this tab, until it's reloaded.
import extra/undo
import ../rules/sheet { Cell, Id, Sheet }

// The sheet as it was before a change, what to call that change, and the mark that it set, if any.
pub data Step { sheet: Sheet, label: Text = "", cell: Cell? = none }

var steps = undo.History<Step>.new(max_steps: 200)

// The project whose words she's typing. A run of keystrokes is undone as one step.
pub var typing_about: Id? = none

pub live can_undo = @steps.can_undo()

pub fn record(take step: Step) { @steps.record(step) }

pub fn take_last() -> Step? {
  // `undo` swaps this for the last step, and keeps it for a Redo that the page doesn't have.
  var step = Step { sheet: Sheet() }
  if @steps.undo(edit step) { step } else { none }
}

pub fn begin_typing(id: Id) { @typing_about = id }

pub fn end_typing() { @typing_about = none }

pub fn forget() {
  @steps.clear()
  end_typing()
}
