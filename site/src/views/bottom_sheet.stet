// A panel that rises over the bottom of the screen.
import widgets/dialog
import ./tap_guard { tap_pause }

// A tap beside it closes it, but not at once, when that's the second half of a double tap.
pub view BottomSheet(label: Str, on.close, children: view()) {
  live pause = tap_pause()

  <dialog.Sheet
    side={:bottom}
    aria-label={label}
    class="bottom-sheet"
    class.opening={not @pause.is_over}
    on.close={on.close()}
  >
    children()
  </dialog.Sheet>
}
