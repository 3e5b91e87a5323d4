// Two projects side by side: first the question, and then how her answer sits with her marks.
import ../rules/flags { Comparison }
import ../rules/sheet { Project }
import ../state/comparing
import ../state/store
import ./bottom_sheet { BottomSheet }
import ./tap_guard { TapGuard }
import ./verdict { Verdict }

pub view ComparisonSheet(comparison: Comparison) {
  // Another pair's verdict starts afresh, with no mark chosen. A wipe only swaps these two.
  (one, other) = (comparison.earlier.id, comparison.later.id)
  both_ids = (min(one, other), max(one, other))

  <BottomSheet label="Comparison" on.close={comparing.close()}>
    if comparison.answer is none {
      <TapGuard><Question comparison={comparison}/></TapGuard>
    } else {
      <TapGuard key={both_ids}><Verdict comparison={comparison}/></TapGuard>
    }
  </BottomSheet>
}

// The marks stay hidden here, or she would be tempted to answer from them.
view Question(comparison: Comparison) {
  <div class="sheet-body">
    <hgroup tabindex="-1" autofocus>
      <h2>"Which was really stronger?"</h2>
      <p>"Forget the numbers, and think back to the posters."</p>
    </hgroup>
    <div class="side-by-side">
      <Choice
        project={comparison.earlier}
        caption="Earlier"
        on.pick={store.answer(comparison.pair, :earlier)}
      />
      <Choice
        project={comparison.later}
        caption="Later"
        on.pick={store.answer(comparison.pair, :later)}
      />
    </div>
    <div class="actions">
      <button class="main" on.click={comparing.close()}>"Not now"</button>
      <button class="main" on.click={store.answer(comparison.pair, :too_close)}>
        "Too close to call"
      </button>
    </div>
  </div>
}

view Choice(project: Project, caption: Str, on.pick) {
  <button class="plain choice" on.click={on.pick()}>
    <small>{caption}</small>
    <strong>{project.name}</strong>
    if not project.note.is_blank() { <q>{project.note}</q> }
  </button>
}
