// The painting tools, and the options of the one that's chosen.
import icons { Icon }
import ./legend { Swatch }
import ../rules/edits { Shape }
import ../rules/plan { cell_size, tallest_bed }
import ../state/design
import ../state/painting { Tool }
import ../state/ride
import ../state/spread
import ../words

pub view Toolbar() {
  <div class="tools" role="group" aria-label="Tools">
    for tool in Tool.all {
      <button
        class="plain"
        aria-pressed={painting.tool == tool}
        on.click={painting.choose_tool(tool)}
      >
        if tool.texture is some(texture) {
          <Swatch texture={texture}/>
        } else {
          <Icon name={icons.accessibility}/>
        }
        {tool.label}
      </button>
    }
  </div>
  <div class="options">
    if painting.tool == :ride { <Outcome/> } else { <PaintOptions/> }
  </div>
}

view Outcome() {
  <p id="outcome" role="status">
    if ride.visit is some(visit) {
      {words.outcome(visit, design.layout, design.wheelchair)}
    } else {
      "Pick a spot to send the chair there, or choose something above to paint."
    }
  </p>
  <button
    class="ghost small"
    data-tip="Watch the shading spread from the door"
    on.click={spread.replay()}
  >
    <Icon name={icons.play}/>"Replay"
  </button>
}

view PaintOptions() {
  <div class="segmented" role="group" aria-label="Shape">
    <ShapeButton shape={:rectangle} label="Rectangle" icon={icons.square}/>
    <ShapeButton shape={:oval} label="Oval" icon={icons.circle}/>
    <ShapeButton shape={:brush} label="Brush" icon={icons.brush}/>
  </div>
  if painting.shape == :brush {
    <div class="option">
      <input
        type="range"
        aria-label="Brush width"
        min="1"
        max="15"
        value={painting.brush_cells}
        on.input={painting.set_brush_cells(value)}
      />
      <span>"{painting.brush_cells * cell_size} cm wide"</span>
    </div>
  }
  if painting.tool == :bed { <BedHeight/> }
}

view ShapeButton(shape: Shape, label: Str, icon: icons.Drawing) {
  <button
    class="small"
    aria-label={label}
    data-tip={label}
    aria-pressed={painting.shape == shape}
    on.click={painting.choose_shape(shape)}
  >
    <Icon name={icon}/>
  </button>
}

view BedHeight() {
  live heights = design.wheelchair.heights

  <div class="option" id="bed-height">
    <input
      type="range"
      aria-label="Bed height"
      min="0"
      max={tallest_bed}
      step="5"
      value={painting.bed_height}
      on.input={painting.set_bed_height(value)}
    />
    <span>"{painting.bed_height} cm high"</span>
    if painting.bed_height < @heights.lowest { <span class="badge danger">"Too low"</span> }
    if painting.bed_height > @heights.highest { <span class="badge danger">"Too high"</span> }
  </div>
}
