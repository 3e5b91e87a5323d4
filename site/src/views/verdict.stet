// How her answer sits with her marks, and the two ways to settle a flag: change a mark, or change
// her mind.
import icons { Icon }
import ../rules/circles
import ../rules/flags { Comparison, Preference, Stronger }
import ../rules/marks { Criterion }
import ../rules/sheet { Cell, Id, Pair, Project }
import ../rules/titles
import ../rules/wording
import ../state/comparing
import ../state/store
import ./keys { Keys }
import ./parts { Figure, Words }
import ./tap_guard { GuardedBy, TapGuard, tap_pause }

pub view Verdict(comparison: Comparison) {
  var chosen: Cell? = none
  live buttons_pause = tap_pause()
  live circle = circles.starting_from(store.current, comparison)
  live finding = wording.verdict(comparison, @circle)
  live is_flagged = comparison.is_flagged()

  // A wiped project is asked about wherever she finishes it. `comparison` is from before her key.
  fn ask_if_wiped(id: Id) {
    project = if comparison.earlier.id == id { comparison.earlier } else { comparison.later }
    if project.turn is none { comparing.ask_about(id) }
  }

  // The closing button then widens to where her thumb is.
  fn return_to_circle() {
    @chosen = none
    @buttons_pause.begin()
  }

  <div class="sheet-body verdict" class.flagged={@is_flagged}>
    <div class="evidence">
      <hgroup aria-live="polite" tabindex="-1" autofocus>
        <h2>
          <Icon name={if @is_flagged { icons.flag } else { icons.circle_check }}/>
          {@finding.headline}
        </h2>
        <p>{@finding.detail}</p>
        <CircleName circle={@circle}/>
      </hgroup>
      <div class="side-by-side">
        <ScoreCard
          comparison={comparison}
          project={comparison.earlier}
          side={:earlier}
          chosen={edit @chosen}
        />
        <ScoreCard
          comparison={comparison}
          project={comparison.later}
          side={:later}
          chosen={edit @chosen}
        />
      </div>
    </div>
    <div class="adjust">
      if @chosen is some(cell) {
        <Keys label="New {cell.criterion.label} mark" cell={cell} on.fill={ask_if_wiped(cell.id)}/>
      } else if not @circle.is_empty() {
        <TapGuard><OtherPicks picks={@circle[1..]}/></TapGuard>
      } else if @is_flagged {
        <p>"Tap any mark to change it. The flag goes once your pick outscores the other."</p>
      } else {
        <p>"There’s nothing to settle. You can still tap any mark to change it."</p>
      }
    </div>
    <div class="actions">
      <GuardedBy pause={@buttons_pause}>
        if @chosen is not none and not @circle.is_empty() {
          <button on.click={return_to_circle()}>"Other picks"</button>
        }
        <button class="main" class.primary={not @is_flagged} on.click={comparing.close()}>
          if @is_flagged { "Keep the flag for now" } else { "Done" }
        </button>
      </GuardedBy>
    </div>
  </div>
}

view CircleName(circle: [Preference]) {
  first = circle.first() else return

  <p class="circle">
    "No marks can fit this circle: "
    <span>
      <b>{first.preferred.name}</b>
      for pick in circle key pick.other.id { " over "<b>{pick.other.name}</b> }
    </span>
  </p>
}

view OtherPicks(picks: [Preference]) {
  <div class="other-picks" role="group" aria-label="Other picks in the circle">
    for pick in picks key pick.other.id {
      <button
        aria-label="Open {pick.preferred.name} over {pick.other.name}"
        on.click={comparing.open(Pair(pick.preferred.id, pick.other.id))}
      >
        <small>"Open "</small>
        <b>{titles.label(pick.preferred.name, store.names)}</b>
        " over "
        <b>{titles.label(pick.other.name, store.names)}</b>
      </button>
    }
  </div>
}

view ScoreCard(comparison: Comparison, project: Project, side: Stronger, edit chosen: Cell?) {
  <section class="score-card" class.preferred={comparison.answer == side} aria-label={project.name}>
    <Words project={project}/>
    for criterion in Criterion.all {
      cell = Cell { id: project.id, criterion }
      <button
        class="plain line"
        class.disputed={comparison.disputes(criterion)}
        aria-pressed={@chosen == cell}
        on.click={@chosen = cell}
      >
        "{criterion.label} "<b><Figure number={project.marks.get(criterion)}/></b>
      </button>
    }
    <div class="line sum">"Total "<b><Figure number={project.marks.total()}/></b></div>
    if comparison.answer == side {
      <p class="pick"><Icon name={icons.star}/>"Your pick"</p>
    } else {
      <button class="ghost pick" on.click={store.answer(comparison.pair, side)}>
        "Pick this one"
      </button>
    }
  </section>
}
