// The plan and the chair, which are saved in the browser.
import storage
import extra/undo
import ../rules/chair { Chair }
import ../rules/examples { Example }
import ../rules/plan { Plan }

var history = undo.History<Plan>.new(max_steps: 100)

// Undo would erase another tab's work, so a change from there clears the history.
live saved_plan =
  storage.slot("plan", Example.courtyard.plan(), on.outside_change: @history.clear())

live saved_chair = storage.slot("chair", Chair {})

pub live layout: Plan = @saved_plan.value
pub live wheelchair: Chair = @saved_chair.value
pub live is_first_visit = @saved_plan.found is none

pub fn set_chair(changed: Chair) { @saved_chair.set(changed) }

pub live can_undo = @history.can_undo()
pub live can_redo = @history.can_redo()

pub fn set_plan(changed: Plan) {
  if changed == @layout { return }
  @history.record(@layout)
  @saved_plan.set(changed)
}

pub fn undo_edit() {
  var restored = copy @layout
  if @history.undo(edit restored) { @saved_plan.set(restored) }
}

pub fn redo_edit() {
  var restored = copy @layout
  if @history.redo(edit restored) { @saved_plan.set(restored) }
}
