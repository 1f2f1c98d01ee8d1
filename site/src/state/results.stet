// Keeps a survey of the plan that's on the screen.
import worker
import ./design
import ./painting
import ../findings { Finding, findings_in }
import ../rules/survey { Survey }

// While a new survey is being made, this is still the one before.
pub var latest: Survey? = none

pub live is_current =
  @latest is some(found) and found.plan == painting.shown and found.chair == design.wheelchair

// Changes that come during a survey wait for it to end, so that the shading keeps up with a drag.
task keep_surveying {
  loop {
    await until not @is_current
    (plan, chair) = (copy painting.shown, copy design.wheelchair)
    found = await worker.run(() => survey.survey(plan, chair))

    // There's no answer if the worker's script couldn't be loaded, as after going offline. The page
    // then does the survey itself, and stalls meanwhile, which is better than showing nothing.
    @latest = found else survey.survey(plan, chair)
  }
}

pub live findings: List<Finding> = if @latest is some(found) { findings_in(found) } else { [] }

// The position of the finding that the pointer is on, in the list.
pub var pointed_out: Int? = none

pub fn point_out(position: Int?) { @pointed_out = position }
