// The plan, with everything that's drawn on it.
import ./drawing/ground
import ./drawing/surround { Frame, Surround }
import ./drawing/markers
import ./drawing/shading
import ./state/design
import ./state/results
import ./rules/plan { cell_size }

live shown = design.layout

pub view Board() {
  live frame = Frame.around(@shown)

  <div class="board" style.--shape={@frame.width / @frame.height}>
    <svg
      id="plan"
      viewBox="{@frame.left} {@frame.top} {@frame.width} {@frame.height}"
      role="img"
      aria-label="Patio plan"
    >
      // This cuts off the shadows at the fence.
      <svg width={@shown.columns * cell_size} height={@shown.rows * cell_size}>
        <ground.Surfaces plan={@shown}/>
        if results.latest is some(found) { <shading.Travel found={found}/> }
        <ground.Structures plan={@shown}/>
        if results.latest is some(found) { <shading.Soil found={found}/> }
        <ground.BedFrames plan={@shown}/>
      </svg>
      <Surround plan={@shown}/>
      if results.latest is some(found) {
        <markers.TurningCircles found={found} unit={@frame.unit}/>
        <markers.Pins
          found={found}
          findings={results.findings}
          pointed_out={results.pointed_out}
          unit={@frame.unit}
        />
      }
    </svg>
  </div>
}
