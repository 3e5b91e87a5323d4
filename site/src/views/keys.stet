// The twelve keys that enter a mark, and the guard that keeps a stray tap off them.
import ../rules/marks { Mark, top_mark }

const double_tap_time = 350ms

pub view Keys(label: Str, current: Mark?, on.press: Mark?) {
  <TapGuard>
    <div class="keys" role="group" aria-label={label}>
      for mark in 0..=top_mark {
        <button type="button" aria-pressed={current == mark} on.click={on.press(mark)}>
          "{mark}"
        </button>
      }
      <button type="button" class="blank" disabled={current is none} on.click={on.press(none)}>
        "Blank"
      </button>
    </div>
  </TapGuard>
}

// Controls often appear just where her thumb already is. These take no taps for a moment, so that
// the second half of a double tap can't give a mark or an answer that she never chose.
pub view TapGuard(children: view()) {
  var is_ready = false

  task get_ready {
    await sleep(double_tap_time)
    @is_ready = true
  }

  <div class="tap-guard" class.arriving={not @is_ready}>children()</div>
}
