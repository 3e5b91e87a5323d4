import site
import widgets/dialog
import widgets/tabs
import widgets/toasts
import ./rules/sheet
import ./state/comparing
import ./state/history
import ./state/roster
import ./state/saving
import ./state/screens
import ./state/store
import ./views/comparison { ComparisonSheet }
import ./views/dock { Dock }
import ./views/forms { RosterForm }
import ./views/grid { Grid }
import ./views/guide { Guide }
import ./views/keys
import ./views/morning { Morning }
import ./views/standings { Standings }
import ./views/top_bar { TopBar }
import ./views/verdict

// A school gym often has no signal, so after one visit the page opens without a network.
const config = site.Config { base: "./", offline: site.Offline { files: ["icon.svg"] } }

// Only she changes a mark. These claims cover every handler, action and task, even one that's added
// later. First, only two functions save anything but a half-typed list of projects.
claim never uses Storage.set except [saving.save, saving.keep_this_one, roster.set_draft]

// One of them writes over another tab's sheet, and is only reached by its own button.
claim never uses saving.keep_this_one except [top_bar.KeepButton]

// The other is only reached by the store's commands.
claim never uses saving.save except [
  store.set_mark, store.set_note, store.rename, store.set_withdrawn, store.answer,
  store.set_prize_places, store.add, store.remove, store.replace_with, store.undo_last,
]

// Four of those can change a mark. Two are only reached by their own buttons.
claim never uses sheet.Sheet.set_mark except [store.set_mark]
claim never uses store.set_mark except [keys.Key]
claim never uses store.undo_last except [top_bar.UndoButton]

// The other two need her yes, unless the sheet holds no work of hers.
claim never uses sheet.Sheet.remove except [store.remove]
claim never uses store.remove except [roster.remove]
claim before store.remove(_, _) { dialog.confirm returned true }
claim never uses store.replace_with except [roster.clear_sheet, roster.load_sample]

claim before store.replace_with(_) {
  dialog.confirm returned true or roster.holds_her_work returned false
}

// Undo only brings back a sheet that a command changed. No other code can take a step from it, or
// join her words to one.
claim never uses history.record except [store.change]
claim never uses history.take_last except [store.undo_last]
claim never uses history.begin_typing except [store.start_typing]
claim never uses history.forget except [saving.slot]

// Her projects never join the made-up ones.
claim before store.add(_) {
  roster.holds_the_sample returned false or store.replace_with called
}

// An answer can lower a flag, so only the question and the verdict may give one.
claim never uses sheet.Sheet.answer except [store.answer]
claim never uses store.answer except [comparison.Question, verdict.ScoreCard]

// Only she withdraws a project or brings it back.
claim never uses sheet.Sheet.set_withdrawn except [store.set_withdrawn]
claim never uses store.set_withdrawn except [forms.WithdrawButton]

view Page() {
  <div class="app">
    <TopBar/>
    <main>
      <tabs.Panel id="screens">
        match screens.current {
          :marks => <Grid/>
          :drift => <Morning/>
          :ranking => <Standings/>
        }
      </tabs.Panel>
    </main>
    <Dock/>
    <aside class="margin-guide"><Guide/></aside>
    if comparing.shown is some(comparison) { <ComparisonSheet comparison={comparison}/> }
    if roster.form is some(form) { <RosterForm form={form}/> }
    <dialog.ConfirmDialog/>
    <toasts.ToastList/>
  </div>
}
