// Draws the patio as it's painted, seen from above.
import ./paths
import ../rules/plan { Ground, Height, Plan, cell_size }

// Each surface's texture, which the plan and the toolbar's swatches share.
pub view Textures() {
  <svg class="textures" aria-hidden="true">
    <defs>
      <pattern id="paving" width="100" height="100" patternUnits="userSpaceOnUse">
        <rect width="100" height="100" fill="#efe9dd"/>
        <path d="M50 0h50v50h-50zM0 50h50v50h-50z" fill="#ebe4d6"/>
        <path d="M0 0h100M0 50h100M0 100h100M0 0v100M50 0v100M100 0v100" stroke="#d9d0be"/>
      </pattern>
      <pattern id="gravel" width="24" height="24" patternUnits="userSpaceOnUse">
        <rect width="24" height="24" fill="#cfc6b4"/>
        <g stroke-linecap="round" stroke-width="3">
          <path d="M3 4h1M15 2v1M10 13h1M20 18l1 1M4 20h1" stroke="#a0957f"/>
          <path d="M9 6l1 1M20 9h1M3 12v1M13 20h1M16 14h.1" stroke="#ebe5d8"/>
        </g>
      </pattern>
      <pattern id="lawn" width="30" height="30" patternUnits="userSpaceOnUse">
        <rect width="30" height="30" fill="#b5cf8f"/>
        <path d="M7 11l-2-5m2 5l2-6M22 26l-2-5m2 5l2-6" stroke="#8bb065" stroke-width="1.2"/>
      </pattern>
      <pattern id="steps" width="20" height="20" patternUnits="userSpaceOnUse">
        <rect width="20" height="20" fill="#c5c1ba"/>
        <path d="M0 2.5h20" stroke="#a39e95" stroke-width="5"/>
        <path d="M0 .5h20" stroke="#6f6a62" stroke-width="1.5"/>
      </pattern>
      <pattern id="furniture" width="10" height="10" patternUnits="userSpaceOnUse">
        <rect width="10" height="10" fill="#8f7fa8"/>
        <path d="M0 0v10M10 0v10" stroke="#75658f"/>
      </pattern>
      <pattern id="wall" width="20" height="20" patternUnits="userSpaceOnUse">
        <rect width="20" height="20" fill="#6b6660"/>
        <path d="M0 0h20M0 10h20M0 20h20M5 0v10M15 10v10" stroke="#847f77"/>
      </pattern>
      <pattern id="soil" width="22" height="22" patternUnits="userSpaceOnUse">
        <rect width="22" height="22" fill="#54402e"/>
        <path d="M3 4h2M14 8h2M7 15h2M18 19h1" stroke="#6d553e" stroke-width="1.5"/>
      </pattern>
    </defs>
  </svg>
}

pub view Surfaces(plan: Plan) {
  <rect class="paving" width={plan.columns * cell_size} height={plan.rows * cell_size}/>
  <path class="gravel" d={area_of(plan, :gravel)}/>
  <path class="lawn" d={area_of(plan, :lawn)}/>
  <path class="steps" d={area_of(plan, :steps)}/>
  <path class="steps-edge" d={edges_of(plan, :steps)}/>
}

// Whatever stands on the ground casts a shadow that's longer the taller it is.
pub view Structures(plan: Plan) {
  live beds = bed_heights(plan).map(height => (height, area_of(plan, :bed(height))))
  live furniture = area_of(plan, :furniture)
  live walls = area_of(plan, :wall)

  <g class="shadows">
    for (height, area) in @beds key height { <Shadow area={area} height={height}/> }
    <Shadow area={@furniture} height={70}/>
    <Shadow area={@walls} height={100}/>
  </g>
  for (height, area) in @beds key height { <path class="soil" d={area}/> }
  <path class="furniture" d={@furniture}/>
  <path class="furniture-edge" d={edges_of(plan, :furniture)}/>
  <path class="wall" d={@walls}/>
}

view Shadow(area: Str, height: Int) {
  <path d={area} transform="translate({height / 14} {height / 10})"/>
}

// These go over the soil's shading, so they're drawn by themselves.
pub view BedFrames(plan: Plan) {
  for height in bed_heights(plan) key height {
    <path class="bed-frame" d={edges_of(plan, :bed(height))}/>
  }
}

fn bed_heights(plan: Plan) -> List<Height> {
  var heights = List<Height>()
  for line in plan.grid {
    for ground in line {
      if ground is :bed(height) and not heights.has(height) { heights.push(height) }
    }
  }

  heights.sorted()
}

fn area_of(plan: Plan, ground: Ground) -> Text { paths.area(plan, cell => plan.at(cell) == ground) }

fn edges_of(plan: Plan, ground: Ground) -> Text {
  paths.edges(plan, cell => plan.at(cell) == ground)
}
