// The page's title, her progress, and the commands that she seldom needs.
import icons { Icon }
import widgets/menus
import ../state/roster
import ../state/store

pub view TopBar() {
  <header class="top">
    <hgroup>
      <h1>"Steady Scores"</h1>
      <p>"{store.current.finished().size} of {store.current.projects.size} finished"</p>
    </hgroup>
    <menus.Menu aria-label="Menu" class="ghost icon">
      view label() { <Icon name={icons.ellipsis_vertical}/> }
      <menus.MenuItem on.click={roster.start_new_sheet()}>"Start a new sheet"</menus.MenuItem>
      <menus.MenuItem on.click={roster.load_sample()}>"Load the sample morning"</menus.MenuItem>
    </menus.Menu>
  </header>
  if store.is_unreadable {
    <p class="banner" role="alert">"The sheet that was saved here couldn’t be read."</p>
  }
  if store.is_sample {
    <p class="banner">
      "This is a sample morning to try."
      <button class="link" on.click={roster.start_new_sheet()}>"Start my own"</button>
    </p>
  }
}
