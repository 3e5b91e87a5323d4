// The controls at the bottom of the screen, where one thumb can reach them.
import icons { Icon }
import ../state/entry
import ./keypad { Keypad }

pub view Dock() {
  <div class="dock" tabindex="-1">
    if (entry.project, entry.cursor) is (some(project), some(cell)) {
      <Keypad project={project} criterion={cell.criterion}/>
    } else {
      <NextStep/>
    }
  </div>
}

view NextStep() {
  <div class="actions">
    if entry.up_next is some(next) {
      <button class="main primary" on.click={entry.start(next)}>
        <span>"Mark {next.name}"</span><Icon name={icons.arrow_right}/>
      </button>
    }
  </div>
}
