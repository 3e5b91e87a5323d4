// The twelve keys that enter a mark, and the guard that keeps a stray tap off them.
import ../rules/marks { Mark, top_mark }
import ../rules/sheet { Cell }
import ../state/store

pub const double_tap_time = 350ms

// A dialog that closes leaves what it covered under her thumb, as if that had just appeared.
pub var dialog_changes = 0

task watch_dialogs {
  loop {
    await Window.wait_for_match("dialog[open]")
    @dialog_changes += 1
  }
}

// on.fill follows a key that has filled a blank.
pub view Keys(label: Str, cell: Cell, on.fill) {
  <TapGuard>
    <div class="keys" role="group" aria-label={label}>
      for mark in 0..=top_mark { <Key cell={cell} mark={mark} on.fill={on.fill()}/> }
      <Key cell={cell} mark={none}/>
    </div>
  </TapGuard>
}

// Nothing else on the page may set a mark (app.stet), so keep this to its one button.
view Key(cell: Cell, mark: Mark?, on.fill) {
  live current = store.current.marks_of(cell.id)?.get(cell.criterion)

  fn press() {
    was_blank = @current is none
    store.set_mark(cell, mark)
    if was_blank and @current is not none { on.fill() }
  }

  if mark is some(number) {
    <button type="button" aria-pressed={@current == number} on.click={press()}>"{number}"</button>
  } else {
    <button type="button" class="blank" disabled={@current is none} on.click={press()}>
      "Blank"
    </button>
  }
}

// Controls often appear just where her thumb already is. These take no taps for a moment, so that
// the second half of a double tap can't give a mark or an answer that she never chose. That moment
// begins again whenever `again_on` changes.
pub view TapGuard(children: view(), again_on: List<Int> = []) {
  var is_ready = false

  task get_ready {
    restart on again_on

    @is_ready = false
    await sleep(double_tap_time)
    @is_ready = true
  }

  <div class="tap-guard" class.arriving={not @is_ready}>children()</div>
}
