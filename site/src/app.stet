import site
import widgets/dialog
import widgets/tabs
import widgets/toasts
import ./state/comparing
import ./state/roster
import ./state/screens
import ./views/comparison { ComparisonSheet }
import ./views/dock { Dock }
import ./views/forms { RosterForm }
import ./views/grid { Grid }
import ./views/guide { Guide }
import ./views/morning { Morning }
import ./views/standings { Standings }
import ./views/top_bar { TopBar }

// A school gym often has no signal, so after one visit the page opens without a network.
const config = site.Config { base: "./", offline: site.Offline { files: ["icon.svg"] } }

view Page() {
  <div class="app">
    <TopBar/>
    <main>
      <tabs.Panel id="screens">
        match screens.current {
          :marks => <Grid/>
          :drift => <Morning/>
          :ranking => <Standings/>
        }
      </tabs.Panel>
    </main>
    <Dock/>
    <aside class="margin-guide"><Guide/></aside>
    if comparing.shown is some(comparison) { <ComparisonSheet comparison={comparison}/> }
    if roster.form is some(form) { <RosterForm form={form}/> }
    <dialog.ConfirmDialog/>
    <toasts.ToastList/>
  </div>
}
