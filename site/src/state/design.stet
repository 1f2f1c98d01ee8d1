// The plan and the chair, which are saved in the browser.
import storage
import ../rules/chair { Chair }
import ../rules/examples { Example }
import ../rules/plan { Plan }

live saved_plan = storage.slot("plan", Example.courtyard.plan())
live saved_chair = storage.slot("chair", Chair {})

pub live layout: Plan = @saved_plan.value
pub live wheelchair: Chair = @saved_chair.value

pub fn set_chair(changed: Chair) { @saved_chair.set(changed) }
