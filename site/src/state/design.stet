// The plan and the chair, which are saved in the browser.
import storage
import extra/undo
import widgets/dialog
import widgets/toasts
import ../rules/chair { Chair }
import ../rules/edits { Edit }
import ../rules/examples { Example }
import ../rules/plan { CellCount, Door, Plan }

var history = undo.History<Plan>.new(max_steps: 100)

// Undo would erase another tab's work, so a change from there clears the history.
live saved_plan =
  storage.slot("plan", Example.courtyard.plan(), on.outside_change: @history.clear())

live saved_chair = storage.slot("chair", Chair {})

pub live layout: Plan = @saved_plan.value
pub live wheelchair: Chair = @saved_chair.value
pub live is_first_visit = @saved_plan.found is none

// A change that couldn't be saved leaves the unreadable text in place, so these look at `found`
// too.
task warn_of_unread_plan {
  run while @saved_plan.is_unreadable and @saved_plan.found is none

  await warn("Your saved patio couldn't be read, so this is the example courtyard.")
}

task warn_of_unread_chair {
  run while @saved_chair.is_unreadable and @saved_chair.found is none

  await warn(
    "Your saved measurements couldn't be read, so these are the usual ones. Please check them."
  )
}

// A toast with a button goes when its task is stopped, which a plain one wouldn't.
fn warn(notice: Str) {
  _ = await toasts.show_with_button(notice, "OK", kind: :warning, duration: 0s)
}

// A tab that has been frozen may not have heard what another has saved. So each change here is made
// to what's saved now, and not to what's on the screen.
pub fn catch_up() {
  @saved_plan.read_again()
  @saved_chair.read_again()
}

// A change that fails saves nothing.
pub fn change_chair<E>(make_change: pure fn(edit Chair) fails E) fails E {
  @saved_chair.change(make_change)
}

pub live can_undo = @history.can_undo()
pub live can_redo = @history.can_redo()

pub fn apply(change: Edit) {
  catch_up()
  save_step(change.applied_to(@layout))
}

pub fn resize(columns: CellCount, rows: CellCount, door: Door) {
  catch_up()
  save_step(@layout.resized(columns, rows, door))
}

// An example can always be had again, but any other patio may be her only copy. Returns false if
// she'd rather keep it.
pub fn replace_plan(replacement: Plan) -> Bool {
  catch_up()
  is_lost = @layout != replacement and Example.all.all(example => example.plan() != @layout)
  if is_lost and not await agrees_to_replace() { return false }
  catch_up()
  save_step(replacement)
  true
}

fn agrees_to_replace() -> Bool {
  await dialog.confirm(
    "Replace your patio?",
    detail: "Undo brings it back only until you leave this page. To keep it, cancel and press Save.",
    accept: "Replace",
    is_destructive: true,
  )
}

fn save_step(changed: Plan) {
  if changed == @layout { return }
  @history.record(@layout)
  @saved_plan.set(changed)
}

pub fn undo_edit() {
  catch_up()
  var restored = copy @layout
  if @history.undo(edit restored) { @saved_plan.set(restored) }
}

pub fn redo_edit() {
  catch_up()
  var restored = copy @layout
  if @history.redo(edit restored) { @saved_plan.set(restored) }
}
