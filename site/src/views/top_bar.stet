// The page's title, her progress, and the commands that she seldom needs.
import icons { Icon }
import widgets/menus
import widgets/toasts
import ../state/entry
import ../state/history
import ../state/roster
import ../state/saving { Obstacle }
import ../state/store
import ./guide { GuideSheet }
import ./tap_guard { GuardedBy, tap_pause }

pub view TopBar() {
  var shows_guide = false
  live in_the_running = store.current.projects.count((_, project) => not project.is_withdrawn)

  <header class="top">
    <hgroup>
      <h1>"Steady Scores"</h1>
      if store.current.projects.is_empty() {
        <p>"No projects yet"</p>
      } else {
        <p>"{store.current.contenders().size} of {@in_the_running} finished"</p>
      }
    </hgroup>
    <UndoButton/>
    <menus.Menu aria-label="Menu" class="ghost icon">
      view label() { <Icon name={icons.ellipsis_vertical}/> }
      <menus.MenuItem on.click={@shows_guide = true}>"How it works"</menus.MenuItem>
      <menus.MenuItem on.click={roster.start_new_sheet()}>"Start a new sheet"</menus.MenuItem>
      <menus.MenuItem on.click={roster.load_sample()}>"Load the sample morning"</menus.MenuItem>
    </menus.Menu>
  </header>
  <Banners/>
  if @shows_guide { <GuideSheet on.close={@shows_guide = false}/> }
}

// Nothing else on the page may undo (app.stet), so keep this to its one button.
view UndoButton() {
  fn undo() {
    undone = store.undo_last() else return
    toasts.show("Undid {undone.label}.", duration: 3s)

    // The keypad has moved on since the slip, and her next key is meant for the mark that she
    // undid.
    if entry.project is not none and undone.cell is some(cell) { entry.point_at(cell) }
  }

  <button class="ghost icon" aria-label="Undo" disabled={not history.can_undo} on.click={undo()}>
    <Icon name={icons.undo_2}/>
  </button>
}

table warning(obstacle: Obstacle) -> Str {
  :no_room         => "Your changes couldn’t be saved on this device. Keep this page open until you’ve handed in."
  :other_tab       => "Another tab has changed the sheet, so this one isn’t saved. Keeping it erases the other’s changes."
  :no_room_to_keep => "This sheet couldn’t be saved on this device in place of another tab’s. Make room, and try again."
}

view KeepOffer() {
  live pause = tap_pause(after_dialogs: true, after_returns: true)

  <GuardedBy pause={@pause}><KeepButton/></GuardedBy>
}

// Nothing else on the page may write over another tab's sheet (app.stet), so keep this to its one
// button.
view KeepButton() {
  <button class="keep" on.click={saving.keep_this_one()}>"Keep this one"</button>
}

view Banners() {
  if saving.obstacle is some(obstacle) {
    <div class="banner" role="alert">
      <span>{warning(obstacle)}</span>
      if obstacle != :no_room { <KeepOffer/> }
    </div>
  }
  if saving.is_unreadable {
    <p class="banner" role="alert">"The sheet that was saved here couldn’t be read."</p>
  }
  if store.is_sample {
    <p class="banner">
      "A sample morning. Tap any mark."
      <button class="link" on.click={roster.start_new_sheet()}>"Start my own"</button>
    </p>
  }
}
