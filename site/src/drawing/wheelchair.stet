// The gardener in her chair, seen from above and to scale. She's at the origin, and faces right.
import ../rules/chair { Chair }

pub view Figure(measured: Chair) {
  <g class="figure">
    <rect
      class="footprint"
      x={F64(-measured.length) / 2.0}
      y={F64(-measured.width) / 2.0}
      width={measured.length}
      height={measured.width}
      rx="3"
    />
    // This is drawn for a chair of 110 by 65 cm, and stretched to fit.
    <g transform="scale({F64(measured.length) / 110.0} {F64(measured.width) / 65.0})">
      <path class="frame" d="M-46-20H42V20H-46"/>
      <rect class="seat" x="-34" y="-22" width="48" height="44" rx="5"/>
      <path class="wheels" d="M-51-28H3M-51 28H3M24-24h9M24 24h9"/>
      <path class="shoes" d="M40-8h9M40 8h9"/>
      <path class="legs" d="M-8-8H33M-8 8H33"/>
      <path class="arms" d="M2-25-14-19Q-24 0-14 19L2 25"/>
      <path class="hands" d="M5-26h0M5 26h0"/>
      <circle class="hat" cx="-12" r="15"/>
      <circle class="crown" cx="-12" r="8"/>
    </g>
  </g>
}

// The half oval that her arms cover.
pub view ArmsLength(measured: Chair) {
  live ahead = F64(measured.length) / 2.0 + F64(measured.front_reach)
  live aside = F64(measured.width) / 2.0 + F64(measured.side_reach)

  <path class="arms-length" d="M0 {-@aside}A{@ahead} {@aside} 0 0 1 0 {@aside}z"/>
}

pub view Diagram(measured: Chair) {
  live radius = F64(measured.turning_circle()) / 2.0
  live above = max(@radius, F64(measured.length / 2 + measured.front_reach)) + 4.0
  live beside = max(@radius, F64(measured.width / 2 + measured.side_reach)) + 4.0

  <svg
    class="diagram"
    viewBox="{-@beside} {-@above} {2.0 * @beside} {@above + @radius + 4.0}"
    role="img"
    aria-label="Your chair from above, with its turning circle and your reach"
  >
    <g transform="rotate(-90)">
      <circle class="turning" r={@radius}/>
      <ArmsLength measured={measured}/>
      <Figure measured={measured}/>
    </g>
  </svg>
}
