// The key to the plan's shading.

pub view Legend() {
  <ul class="legend" aria-label="Key to the plan">
    <li><Swatch texture="turning"/>"Room to turn"</li>
    <li><Swatch texture="accessible"/>"Roll through"</li>
    <li><Swatch texture="dead-end"/>"Needs reversing"</li>
    <li><Swatch texture="cut-off"/>"Can't get there"</li>
    <li><Swatch texture="soil"/>"Soil in reach"</li>
    <li><Swatch texture="out-of-reach"/>"Out of reach"</li>
  </ul>
}

// A small square that's filled as the plan's layer of the same class is.
pub view Swatch(texture: Literal) {
  <svg class="swatch" viewBox="0 0 30 30" aria-hidden="true">
    <rect class="paving" width="30" height="30"/>
    <rect class={texture} width="30" height="30"/>
    if texture == "soil" {
      <path class="leaves" d="M15 15v-8M15 15l8-2M15 15l5 7M15 15l-5 7M15 15l-8-2"/>
      <path class="bloom" d="M15 15h0"/>
    }
  </svg>
}
