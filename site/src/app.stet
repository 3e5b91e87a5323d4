import widgets/dialog
import widgets/toasts
import ./state/comparing
import ./state/roster
import ./views/comparison { ComparisonSheet }
import ./views/dock { Dock }
import ./views/forms { RosterForm }
import ./views/grid { Grid }
import ./views/top_bar { TopBar }

view Page() {
  <div class="app">
    <TopBar/>
    <main><Grid/></main>
    <Dock/>
    if comparing.shown is some(comparison) { <ComparisonSheet comparison={comparison}/> }
    if roster.form is some(form) { <RosterForm form={form}/> }
    <dialog.ConfirmDialog/>
    <toasts.ToastList/>
  </div>
}
