// The chair on the plan, with the route that it takes.
import ./wheelchair
import ../rules/chair { Chair }
import ../rules/pose { center_of }
import ../rules/survey { Visit }
import ../rules/trip { Placement, Trip }

pub view Route(visit: Visit, unit: F64) {
  if visit.trip is some(route) {
    <path class="route" d={stretches(route, false)} stroke-width={3.0 * unit}/>
    <path class="route reversing" d={stretches(route, true)} stroke-width={4.5 * unit}/>
  }
}

fn stretches(route: Trip, is_reversing: Bool) -> Text {
  var path = ""
  for i in 1..route.steps.size {
    step = route.steps[i]
    if step.move.turn == 0 and step.move.is_reversing() == is_reversing {
      (from, to) = (route.steps[i - 1].pose.center(), step.pose.center())
      path.add("M{from.x} {from.y}L{to.x} {to.y}")
    }
  }

  path
}

pub view Rider(measured: Chair, placement: Placement, is_reaching: Bool) {
  <g id="rider" transform="translate({placement.x} {placement.y}) rotate({placement.degrees})">
    if is_reaching { <wheelchair.ArmsLength measured={measured}/> }
    <wheelchair.Figure measured={measured}/>
  </g>
}

// A ring on a spot that she gets to, or a cross on one that she doesn't.
pub view Target(visit: Visit, unit: F64) {
  live place = center_of(visit.cell)

  <g class="target" transform="translate({@place.x} {@place.y}) scale({unit})">
    if visit.trip is none { <path d="M-7-7 7 7M-7 7 7-7"/> } else { <circle r="6"/> }
  </g>
}
