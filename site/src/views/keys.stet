// The twelve keys that enter a mark.
import ../rules/marks { Mark, top_mark }
import ../rules/sheet { Cell }
import ../state/store
import ./tap_guard { TapGuard }

// on.fill follows a key that has filled a blank.
pub view Keys(label: Str, cell: Cell, on.fill) {
  <TapGuard>
    <div class="keys" role="group" aria-label={label}>
      for mark in 0..=top_mark { <Key cell={cell} mark={mark} on.fill={on.fill()}/> }
      <Key cell={cell} mark={none}/>
    </div>
  </TapGuard>
}

// Nothing else on the page may set a mark (app.stet), so keep this to its one button.
view Key(cell: Cell, mark: Mark?, on.fill) {
  live current = store.current.marks_of(cell.id)?.get(cell.criterion)

  fn press() {
    was_blank = @current is none
    store.set_mark(cell, mark)
    if was_blank and @current is not none { on.fill() }
  }

  if mark is some(number) {
    <button type="button" aria-pressed={@current == number} on.click={press()}>"{number}"</button>
  } else {
    <button type="button" class="blank" disabled={@current is none} on.click={press()}>
      "Blank"
    </button>
  }
}
