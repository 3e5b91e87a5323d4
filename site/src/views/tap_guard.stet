// Controls often appear just where her thumb already is. Guarded ones take no taps for a moment, so
// that the second half of a double tap can't give a mark or an answer that she never chose.

const double_tap_time = 350ms

// That moment. It begins when its view appears, and again at each `begin`. If asked to, it also
// begins when a dialog closes or she comes back to the tab, since those uncover a control too.
pub helper tap_pause(after_dialogs: Bool = false, after_returns: Bool = false) {
  pub var is_over = false

  pub action begin() {
    restart if running

    @is_over = false
    await sleep(double_tap_time)
    @is_over = true
  }

  task begin_on_arrival { begin() }

  task begin_when_a_dialog_closes {
    run while after_dialogs

    loop {
      // This returns whenever the match changes. That's also when a dialog opens, which does no
      // harm, since the page behind one takes no taps.
      await Window.wait_for_match("dialog[open]")
      begin()
    }
  }

  task begin_when_she_returns {
    run while after_returns

    loop {
      await Window.wait_for(["visibilitychange"])
      begin()
    }
  }
}

// Guards controls when they appear.
pub view TapGuard(children: view()) {
  live pause = tap_pause()

  <GuardedBy pause={@pause}>children()</GuardedBy>
}

// Guards controls whenever the caller's own pause begins.
pub view GuardedBy(pause: tap_pause, children: view()) {
  <div class="tap-guard" class.arriving={not pause.is_over}>children()</div>
}
