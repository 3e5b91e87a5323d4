// Two projects side by side: first the question, and then how her answer sits with her marks.
import icons { Icon }
import widgets/dialog
import ../rules/flags { Comparison }
import ../rules/marks { Criterion }
import ../rules/sheet { Answer, Project }
import ../rules/wording
import ../state/comparing
import ../state/store
import ./keys { TapGuard }
import ./parts { Figure }

pub view ComparisonSheet(comparison: Comparison) {
  <dialog.Sheet
    side={:bottom}
    aria-label="Comparison"
    class="bottom-sheet"
    on.close={comparing.close()}
  >
    if comparison.answer is none {
      <TapGuard><Question comparison={comparison}/></TapGuard>
    } else {
      <TapGuard><Verdict comparison={comparison}/></TapGuard>
    }
  </dialog.Sheet>
}

// The marks stay hidden here, or she would be tempted to answer from them.
view Question(comparison: Comparison) {
  <div class="question">
    <hgroup tabindex="-1" autofocus>
      <h2>"Which was really stronger?"</h2>
      <p>"Forget the numbers, and think back to the posters."</p>
    </hgroup>
    <div class="side-by-side">
      <Choice
        project={comparison.earlier}
        caption="Earlier"
        on.pick={store.answer(comparison.pair, :earlier)}
      />
      <Choice
        project={comparison.later}
        caption="Later"
        on.pick={store.answer(comparison.pair, :later)}
      />
    </div>
    <div class="actions">
      <button class="main" on.click={comparing.close()}>"Not now"</button>
      <button class="main" on.click={store.answer(comparison.pair, :too_close)}>
        "Too close to call"
      </button>
    </div>
  </div>
}

view Choice(project: Project, caption: Str, on.pick) {
  <button class="plain choice" on.click={on.pick()}>
    <small>{caption}</small>
    <strong>{project.name}</strong>
    if not project.note.is_blank() { <q>{project.note}</q> }
  </button>
}

view Verdict(comparison: Comparison) {
  live finding = wording.verdict(comparison)

  <div class="verdict" class.flagged={comparison.is_flagged()}>
    <hgroup aria-live="polite" tabindex="-1" autofocus>
      <h2>
        <Icon name={if comparison.is_flagged() { icons.flag } else { icons.circle_check }}/>
        {@finding.headline}
      </h2>
      <p>{@finding.detail}</p>
    </hgroup>
    <div class="side-by-side">
      <ScoreCard comparison={comparison} project={comparison.earlier} side={:earlier}/>
      <ScoreCard comparison={comparison} project={comparison.later} side={:later}/>
    </div>
    <div class="actions">
      <button class="main" class.primary={not comparison.is_flagged()} on.click={comparing.close()}>
        if comparison.is_flagged() { "Keep the flag for now" } else { "Done" }
      </button>
    </div>
  </div>
}

view ScoreCard(comparison: Comparison, project: Project, side: Answer) {
  <section class="score-card" class.preferred={comparison.answer == side}>
    <div class="words"><strong>{project.name}</strong><small>{project.note}</small></div>
    for criterion in Criterion.all {
      <div class="line" class.disputed={comparison.disputes(criterion)}>
        "{criterion.label} "<b><Figure number={project.marks.get(criterion)}/></b>
      </div>
    }
    <div class="line sum">"Total "<b><Figure number={project.marks.total()}/></b></div>
  </section>
}
