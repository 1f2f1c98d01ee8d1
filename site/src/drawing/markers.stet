// The labels on the plan. `unit` is the frame's, which keeps them one size on the screen.
import ../findings { Finding }
import ../rules/pose { center_of }
import ../rules/survey { Survey }
import ../words

pub view TurningCircles(found: Survey, unit: F64) {
  for i, place in found.turning_places key i {
    <g class="turning-circle" transform="translate({place.x} {place.y})">
      <circle r={F64(found.chair.turning_circle()) / 2.0} stroke-width={1.5 * unit}/>
      <g transform="scale({unit})">
        <path d="M11 0a11 11 0 1 1-3.2-7.8L11-4.5M11-11v6.5h-6.5"/>
      </g>
    </g>
  }
}

// Each has the bed's name and height. A speck of soil gets none, since the label would hide it.
pub view BedLabels(found: Survey, unit: F64) {
  for i, bed in found.beds key i {
    if bed.region.cells.size < 6 { continue }
    place = center_of(bed.region.middle())
    <g class="bed-label" transform="translate({place.x} {place.y}) scale({unit})">
      <rect x="-21" y="-9" width="42" height="18" rx="5"/>
      <text><tspan>{words.bed_name(i)}</tspan>" {bed.height}"</text>
    </g>
  }
}

pub view Pins(found: Survey, findings: [Finding], pointed_out: Int?, unit: F64) {
  for i, pinch in found.pinches key i {
    (from, to) = (pinch.gap.from, pinch.gap.to)
    <path
      class="gap"
      class.tight={pinch.squeeze == :tight}
      d="M{from.x} {from.y}L{to.x} {to.y}"
      stroke-width={3.5 * unit}
    />
  }
  for i, finding in findings key i {
    <g transform="translate({finding.place.x} {finding.place.y}) scale({unit})">
      <g class="marker pin-{finding.kind.name}" class.pointed-out={pointed_out == i}>
        <circle r="12"/>
        <text>"{i + 1}"</text>
      </g>
    </g>
  }
}
