// The plan, with everything that's drawn on it.
import ./drawing/cursor
import ./drawing/ground
import ./drawing/surround { Frame, Surround }
import ./drawing/markers
import ./drawing/open_door
import ./drawing/rider
import ./drawing/shading
import ./rules/trip { Placement }
import ./state/design
import ./state/painting
import ./state/pointing
import ./state/results
import ./state/ride
import ./state/spread
import ./words
import ./rules/plan { cell_size }

pub view Board() {
  live shown = painting.shown
  live frame = Frame.around(@shown, design.wheelchair)

  <div class="board" style.--shape={@frame.width / @frame.height}>
    <svg
      id="plan"
      class.riding={painting.tool == :ride}
      viewBox="{@frame.left} {@frame.top} {@frame.width} {@frame.height}"
      role="application"
      tabindex="0"
      aria-describedby="plan-keys"
      aria-label="Patio plan"
      on.pointerdown={pointing.press(event)}
      on.pointermove={pointing.move(event)}
      on.pointerup={pointing.release(event)}
      on.pointercancel={pointing.cancel(event)}
      on.pointerleave={pointing.leave()}
      on.keydown={pointing.hear(event)}
      on.blur={pointing.lose_focus()}
    >
      // This cuts off the shadows at the fence.
      <svg width={@shown.columns * cell_size} height={@shown.rows * cell_size}>
        <ground.Surfaces plan={@shown}/>
        if spread.shaded is some(found) { <shading.Travel found={found}/> }
        <ground.Structures plan={@shown}/>
        if spread.shaded is some(found) { <shading.Soil found={found}/> }
        <ground.BedFrames plan={@shown}/>
      </svg>
      <Surround plan={@shown} gardener={design.wheelchair}/>
      <g class="overlay">
        <open_door.Leaves plan={@shown} unit={@frame.unit}/>
        if results.latest is some(found) and spread.is_over {
          <markers.TurningCircles found={found} unit={@frame.unit}/>
          <markers.BedLabels found={found} unit={@frame.unit}/>
        }
        <Ride unit={@frame.unit}/>
        // These go over the chair, which would otherwise hide the door's number as it waits.
        if results.latest is some(found) and spread.is_over {
          <markers.Pins
            found={found}
            findings={results.findings}
            pointed_out={results.pointed_out}
            unit={@frame.unit}
          />
        }
        if painting.tool == :ride and ride.visit is some(visit) {
          <rider.Target visit={visit} unit={@frame.unit}/>
        }
        <Pointer unit={@frame.unit}/>
      </g>
    </svg>
    <p id="plan-keys">
      "Arrows move, and Shift goes faster. Enter picks a spot, or starts and ends a stroke."
    </p>
  </div>
  <p class="readout" aria-live="polite">
    if results.latest is some(found) and pointing.cursor is some(cell) {
      {words.describe(found, cell)}
    }
  </p>
}

// The chair stays out of the way while she's painting.
view Ride(unit: F64) {
  live waiting = results.latest?.doorstep.map(pose => Placement.of(pose))

  if painting.tool == :ride {
    if ride.visit is some(visit) { <rider.Route visit={visit} unit={unit}/> }
    if (ride.placement else @waiting) is some(placement) {
      <rider.Rider
        measured={design.wheelchair}
        placement={placement}
        is_reaching={ride.visit?.verdict == :reachable and not ride.is_rolling}
      />
    }
  }
}

view Pointer(unit: F64) {
  if painting.under_way is some(:paint(stroke)) and stroke.shape != :brush {
    <cursor.Bounds stroke={stroke} unit={unit}/>
  } else if pointing.cursor is some(cell) {
    <cursor.Cursor
      cell={cell}
      cells_across={
        if painting.shape == :brush and painting.tool != :ride { painting.brush_cells } else { 1 }
      }
      unit={unit}
    />
  }
}
