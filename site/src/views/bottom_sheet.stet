// A panel that rises over the bottom of the screen.
import widgets/dialog
import ./keys { double_tap_time }

// A tap beside it closes it, but not at once, when that's the second half of a double tap.
pub view BottomSheet(label: Str, on.close, children: view()) {
  var is_opening = true

  task finish_opening {
    await sleep(double_tap_time)
    @is_opening = false
  }

  <dialog.Sheet
    side={:bottom}
    aria-label={label}
    class="bottom-sheet"
    class.opening={@is_opening}
    on.close={on.close()}
  >
    children()
  </dialog.Sheet>
}
