// Draws a survey over the plan: where the chair goes, and which soil she can grow things in.
import ./paths
import ./plants
import ../rules/survey { Survey }
import ../rules/verdict { Verdict }

// Each shade has a texture as well as a color, so that it can be told apart without the color.
pub view Textures() {
  <svg class="textures" aria-hidden="true">
    <defs>
      <pattern
        id="dead-end"
        width="12"
        height="12"
        patternUnits="userSpaceOnUse"
        patternTransform="rotate(45)"
      >
        <rect width="12" height="12" fill="#ffc247" opacity=".5"/>
        <path d="M6 0v12" stroke="#e08a00" stroke-width="2.5" opacity=".6"/>
      </pattern>
      <pattern id="cut-off" width="10" height="10" patternUnits="userSpaceOnUse">
        <rect width="10" height="10" fill="#5d574f" opacity=".16"/>
        <circle cx="5" cy="5" r="1.2" fill="#5d574f" opacity=".55"/>
      </pattern>
      <pattern id="out-of-reach" width="10" height="10" patternUnits="userSpaceOnUse">
        <rect width="10" height="10" fill="#e9b7a4"/>
        <path d="M0 0l10 10M10 0l-10 10" stroke="#b8442f" stroke-width="1"/>
      </pattern>
    </defs>
  </svg>
}

pub view Travel(found: Survey) {
  <path class="turning" d={area_of(found, :turning)}/>
  <path class="accessible" d={area_of(found, :accessible)}/>
  <path class="dead-end" d={area_of(found, :dead_end)}/>
  <path class="cut-off" d={area_of(found, :cut_off)}/>
}

fn area_of(found: Survey, verdict: Verdict) -> Text {
  paths.area(found.plan, cell => found.at(cell) == verdict)
}

pub view Soil(found: Survey) {
  <path
    class="out-of-reach"
    d={paths.area(found.plan, cell => found.at(cell) is :too_far | :too_low | :too_high)}
  />
  <plants.Plants
    plan={found.plan}
    cells={found.plan.cells().filter(cell => found.at(cell) == :reachable)}
  />
}
