// The controls at the bottom of the screen, where one thumb can reach them.
import icons { Icon }
import widgets/tabs
import ../rules/flags
import ../state/comparing
import ../state/entry
import ../state/roster
import ../state/screens { Screen }
import ../state/store
import ./keypad { Keypad }
import ./parts { FlagBadge }
import ./hand_in { HandIn }

pub view Dock() {
  <div class="dock" tabindex="-1">
    if (entry.project, entry.cursor) is (some(project), some(cell)) {
      <Keypad project={project} criterion={cell.criterion}/>
    } else {
      <LooseEnds/>
      if screens.current == :ranking and not store.current.contenders().is_empty() {
        <HandIn/>
      } else {
        <NextStep/>
      }
      <ScreenTabs/>
    }
  </div>
}

// Each flag to settle, and each question that she has put off, is one tap away.
view LooseEnds() {
  if store.to_settle.is_empty() and store.waiting.is_empty() { return }
  <div class="loose-ends" role="group" aria-label="To settle">
    for pair in store.waiting key pair {
      comparison = flags.comparison(store.current, pair.unordered()) else continue
      <button on.click={comparing.open(pair.unordered())}>
        <Icon name={icons.scale}/><span class="name">"Compare {comparison.later.name}"</span>
      </button>
    }
    for each in store.to_settle key each.flag.pair {
      <button class="flagged" on.click={comparing.open(each.flag.pair.unordered())}>
        <FlagBadge numbers={[each.number]}/>
        <span class="name">"Settle {each.flag.later.name}"</span>
      </button>
    }
  </div>
}

view NextStep() {
  <div class="actions">
    <button
      class.main={entry.up_next is none}
      class.primary={store.current.projects.is_empty()}
      aria-label="Add projects"
      on.click={roster.start_adding()}
    >
      <Icon name={icons.plus}/>
      if entry.up_next is none { "Add projects" }
    </button>
    if entry.up_next is some(next) {
      <button class="main primary" on.click={entry.start(next)}>
        <span>"Mark {next.name}"</span><Icon name={icons.arrow_right}/>
      </button>
    }
  </div>
}

view ScreenTabs() {
  <tabs.Tabs
    id="screens"
    class="screen-tabs"
    aria-label="Screens"
    items={Screen.all}
    selected={screens.current}
    on.select={screens.show(value)}
  >
    view label(screen) {
      match screen {
        :marks => <Icon name={icons.table}/>
        :drift => <Icon name={icons.activity}/>
        :ranking => <Icon name={icons.award}/>
      }
      {screen.label}
    }
  </tabs.Tabs>
}
