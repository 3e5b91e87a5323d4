// The screen about drift: a spirit level, and the answers that it goes by.
import icons { Icon }
import ../rules/drift { Reading }
import ../rules/flags { Comparison }
import ../rules/plot
import ../rules/wording
import ../state/comparing
import ../state/store
import ./chart { Chart }

pub view Morning() {
  live reading = drift.reading(store.current)
  live summary = wording.drift_summary(@reading)
  live answered = flags.answered(store.current)

  <div class="screen">
    <hgroup class="summary" class.flagged={store.open_flags.any(drift.shows_drift)}>
      <h2>{@summary.headline}</h2>
      <p>{@summary.detail}</p>
    </hgroup>
    <Level reading={@reading}/>
    if plot.of(store.current) is some(layout) {
      <h3>"Totals, in the order you finished them"</h3>
      <Chart layout={layout}/>
    }
    if not @answered.is_empty() {
      <h3>"Your answers, newest first"</h3>
      <ul class="answers">
        for comparison in @answered.reversed() { <li><AnswerRow comparison={comparison}/></li> }
      </ul>
    }
  </div>
}

view Level(reading: Reading) {
  // Each pick that leans moves the bubble one notch, until it reaches the end of the vial.
  live notches = (reading.softer - reading.harder).clamp(-3, 3)

  <div class="level">
    <div class="vial" aria-hidden="true">
      <div class="bubble" style.left="{50 + @notches * 14}%"></div>
    </div>
    <p>
      <span><b>"{reading.harder}"</b>" harder"</span>
      <span><b>"{reading.steady}"</b>" steady"</span>
      <span><b>"{reading.softer}"</b>" softer"</span>
    </p>
  </div>
}

view AnswerRow(comparison: Comparison) {
  <button
    class="plain"
    class.flagged={comparison.is_flagged()}
    on.click={comparing.open(comparison.pair.unordered())}
  >
    if comparison.preference() is some(choice) {
      <Icon name={if comparison.is_flagged() { icons.flag } else { icons.check }}/>
      <span><b>{choice.preferred.name}</b>" over {choice.other.name}"</span>
    } else {
      <Icon name={icons.scale}/>
      <span>"{comparison.earlier.name} and {comparison.later.name} were too close"</span>
    }
    if drift.lean(comparison) is some(lean) { <small class="lean">{lean.name}</small> }
    if wording.kept_totals(comparison) is some(was) { <small class="kept-totals">{was}</small> }
  </button>
}
