// Sends the chair to a spot that she picks.
import worker
import ./design
import ./painting
import ./typing
import ../rules/chair { Chair }
import ../rules/plan { Cell, Plan }
import ../rules/survey { Visit }
import ../rules/trip { Placement, Trip }

data Request { plan: Plan, chair: Chair, visit: Visit }

var last: Request? = none

// It's none once the chair has arrived.
var rolling: Placement? = none

// A route is only good for the plan and the chair that it was found for.
pub live visit: Visit? = if @last is some(request)
    and request.plan == painting.shown
    and request.chair == design.wheelchair {
  request.visit
} else {
  none
}

pub live is_rolling = @rolling is not none

pub live placement: Placement? = if @visit?.trip is some(route) {
  @rolling else Placement.of(route.end())
} else {
  none
}

pub action go_to(cell: Cell) {
  restart if running

  chair = await typing.settled_chair()
  plan = copy painting.shown
  answer = await worker.run(() => survey.visit(plan, chair, cell))

  // There's no answer if the worker's script couldn't be loaded, so then the page finds the ride.
  found = answer else survey.visit(plan, chair, cell)
  (@last, @rolling) = (Request { plan, chair, visit: found }, none)
  if found.trip is some(route) and not Window.matches_media("(prefers-reduced-motion: reduce)") {
    await roll_along(route)
  }
}

fn roll_along(route: Trip) {
  @rolling = route.placement_after(0.0)
  start = await Window.next_frame()
  while @rolling is not none {
    now = await Window.next_frame()
    @rolling = route.placement_after((now - start) / 1000.0)
  }
}
