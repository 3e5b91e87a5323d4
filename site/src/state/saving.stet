// The sheet as it's saved in this browser, which every tab shares. One tab only writes over
// another's changes when she taps "Keep this one":
//
// - While saves succeed, `save` changes the newest saved sheet, whichever tab wrote that.
// - Once one has failed, this tab takes in nothing from the others. `save` then only writes if
//   storage still has the text that it had at the failure.
// - `keep_this_one` writes whatever storage has. If it finds no room, `save` may later replace that
//   same text, and no other.
//
// The slot keeps those rules by itself. But it only says that a save has failed, so `FailedSave`
// works out why.
import json
import storage
import ../rules/sample
import ../rules/sheet { Sheet }
import ./history

const storage_key = "steady-scores"

// Why the sheet that she sees isn't the saved one.
pub type Obstacle = no_room | other_tab | no_room_to_keep

data FailedSave {
  // The one text in storage that a later save may write over.
  may_replace: Text?,
  // Whether that's because she tapped "Keep this one".
  was_her_choice: Bool = false,
  // Whether storage had some other text when this tab last looked.
  is_overtaken: Bool = false,
}

fn FailedSave.obstacle(self) -> Obstacle {
  if @is_overtaken { :other_tab } else if @was_her_choice { :no_room_to_keep } else { :no_room }
}

// A phone may kill the browser between posters, and the area :unsent survives that.
live slot = storage.slot(
  storage_key,
  sample.morning,
  area: :unsent,
  shows_notice: false,
  // Once another tab has changed the sheet, going back to an older one would erase its marks.
  on.outside_change: history.forget(),
)

// This is none if the last save succeeded.
var failed_save: FailedSave? = none

// After a failure the slot reports no outside change, so this listens for one. Nothing reads it: a
// helper such as `watch` runs for as long as a live value holds it.
live other_tabs = storage.watch(storage_key, on.outside_change: check_if_overtaken())

pub live current = @slot.value
pub live is_unreadable = @slot.is_unreadable
pub live obstacle: Obstacle? = if @slot.has_failed { @failed_save?.obstacle() } else { none }

// A tab that was asleep may not have heard of another's changes.
pub fn catch_up() { @slot.read_again() }

task catch_up_when_she_returns {
  loop {
    await Window.wait_for(["visibilitychange"])
    catch_up()
    check_if_overtaken()
  }
}

// Only the store's commands call this (app.stet).
pub fn save(make_change: pure fn(edit Sheet)) {
  is_retry = @slot.has_failed
  @slot.change(it => apply(edit it, make_change))
  if not @slot.has_failed {
    @failed_save = none
  } else if is_retry {
    check_if_overtaken()
  } else {
    @failed_save = FailedSave { may_replace: stored_text() }
  }
}

// A keypad, a question or an editor holds on to an id, perhaps in a tab that's asleep. So not even
// a new sheet or Undo may free an id for another project.
fn apply(edit sheet: Sheet, make_change: pure fn(edit Sheet)) {
  claim sheet.next_id >= old sheet.next_id

  first_unused = sheet.next_id
  make_change(edit sheet)
  sheet.retire_ids_below(first_unused)
}

// Saves the sheet as she sees it, in place of another tab's.
pub fn keep_this_one() {
  theirs = stored_text()
  @slot.set(in_place_of(@current, json.try_decode<Sheet>(theirs else "")))
  @failed_save = if @slot.has_failed {
    FailedSave { may_replace: theirs, was_her_choice: true }
  } else {
    none
  }
}

// The other tab may still hold on to the ids that it gave out, so those stay used.
fn in_place_of(take ours: Sheet, theirs: Sheet?) -> Sheet {
  claim identical(result.projects, ours.projects) and identical(result.answers, ours.answers)
  claim identical(result.kept_totals, ours.kept_totals) and result.prize_places == ours.prize_places
  claim result.next_id >= ours.next_id
  claim if theirs is some(replaced) { result.next_id >= replaced.next_id }

  var kept = ours
  if theirs is some(replaced) { kept.retire_ids_below(replaced.next_id) }
  kept
}

fn check_if_overtaken() {
  failed = @failed_save else return
  @failed_save = FailedSave { ..failed, is_overtaken: stored_text() != failed.may_replace }
}

fn stored_text() -> Text? { Storage.get(:unsent, storage_key) }
