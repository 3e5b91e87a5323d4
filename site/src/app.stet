import ./state/comparing
import ./state/store
import ./views/comparison { ComparisonSheet }
import ./views/dock { Dock }
import ./views/grid { Grid }

view Page() {
  <div class="app">
    <header class="top">
      <hgroup>
        <h1>"Steady Scores"</h1>
        <p>"{store.current.finished().size} of {store.current.projects.size} finished"</p>
      </hgroup>
    </header>
    <main><Grid/></main>
    <Dock/>
    if comparing.shown is some(comparison) { <ComparisonSheet comparison={comparison}/> }
  </div>
}
