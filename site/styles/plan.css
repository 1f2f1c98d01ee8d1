/* The drawing has to fill its element for the pointer to line up, so its height is limited by way
   of its width. */
.board {
  position: relative;
  width: min(100%, max(100dvh - 17.5rem, 22rem) * var(--shape));
  margin-inline: auto;
}
#plan {
  display: block;
  width: 100%;
  overflow: visible;
  cursor: crosshair;
  touch-action: pinch-zoom;
  user-select: none;
}
#plan text { text-anchor: middle; dominant-baseline: central }
.textures { position: absolute; width: 0; height: 0 }

/* The ground */
.paving { fill: url(#paving) }
.gravel { fill: url(#gravel) }
.lawn { fill: url(#lawn) }
.steps { fill: url(#steps) }
.furniture { fill: url(#furniture) }
.wall { fill: url(#wall) }
.soil { fill: url(#soil) }
.shadows { fill: #2a2014; opacity: .22 }
.steps-edge { stroke: #6f6a62; stroke-width: 1.5; stroke-linecap: round }
.furniture-edge { stroke: #5b4d73; stroke-width: 2; stroke-linecap: round }
.bed-frame { stroke: #a9773f; stroke-width: 4; stroke-linecap: round }

/* What's around the patio */
.fence { fill: none; stroke: #6b6660; stroke-width: 4 }
.house { fill: light-dark(#e4dccd, #35322d) }
.doorway-sides { fill: #6b6660 }
.doorway { fill: #f6e7cb }
.threshold { stroke: #24618c }
.doorway-label { fill: #24618c }
.doorway-label text { fill: white; font-weight: 600 }
.open-door { fill: #24618c; stroke: #24618c }
.open-door.blocked { fill: #c0281a; stroke: #c0281a }
.swing { fill-opacity: .12; stroke-dasharray: 5 4 }
.leaf { fill-opacity: .8 }
.scale { fill: var(--muted-foreground) }

/* The shading */
.turning { fill: #7cc0ea; opacity: .62 }
.accessible { fill: #b6e2fb; opacity: .6 }
.dead-end { fill: url(#dead-end) }
.cut-off { fill: url(#cut-off) }
.out-of-reach { fill: url(#out-of-reach) }

/* Plants */
.seedlings { fill: none; stroke: #8cc455; stroke-width: 3.5; stroke-linecap: round }
.leaves { stroke: var(--leaf); stroke-width: 6; stroke-linecap: round }
.leaves-1 { stroke: #8cc455 }
.leaves-2 { stroke: #3f9152 }
.leaves-3 { stroke: #74b36b }
.bloom { stroke: #ffd84d; stroke-width: 5; stroke-linecap: round }
.bloom-1 { stroke: #c6e48b }
.bloom-2 { stroke: #fff6ec }
.bloom-3 { stroke: #d9a7f0 }

/* Markers */
.turning-circle {
  fill: none;
  stroke: #24618c;
  stroke-width: 2.2;
  stroke-linecap: round;
  stroke-linejoin: round;
  opacity: .6;
}
.turning-circle circle { stroke-dasharray: 2 7 }

.pin-blocked { --pin: #c0281a }
.pin-tight { --pin: #a3308f }
.pin-dead_end { --pin: #9a5b00 }
.pin-cut_off { --pin: #57524b }
.gap { stroke: #c0281a }
.gap.tight { stroke: #a3308f }
.marker { transition: scale .15s }
.marker.pointed-out { scale: 1.7 }
.marker circle { fill: var(--pin); stroke: white; stroke-width: 2 }
.marker text { fill: white; font-size: 13px; font-weight: 700 }

/* The gardener in her chair */
.figure path { fill: none; stroke-linecap: round; stroke-linejoin: round }
.figure .footprint { fill: #fff9; stroke: var(--ink); stroke-opacity: .35; stroke-width: 1 }
.figure .frame { stroke: #7b8794; stroke-width: 3 }
.figure .seat { fill: #39434d }
.figure .wheels { stroke: var(--ink); stroke-width: 6 }
.figure .shoes { stroke: #2f7046; stroke-width: 10 }
.figure .legs { stroke: #4a6c9b; stroke-width: 13 }
.figure .arms { stroke: #d9573b; stroke-width: 10 }
.figure .hands { stroke: #f0c23c; stroke-width: 9 }
.figure .hat { fill: #f1d9a0; stroke: #c9a95f }
.figure .crown { fill: #e8c87e; stroke: #2f7046; stroke-width: 2 }
.arms-length { fill: #d8f5a859; stroke: #3f9152; stroke-width: 2; stroke-dasharray: 5 4 }

/* Painting */
/* The door is dragged with any tool, so a finger on it never scrolls. It's a block because an inline
   element ignores touch-action, and what's drawn over it or beside it lets presses through. */
.door { display: block; cursor: ew-resize; touch-action: pinch-zoom }
.grip { fill: transparent }
.doorway-sides, .doorway-label, .overlay { pointer-events: none }
.cursor { fill: none; stroke: var(--ink); filter: drop-shadow(0 0 1px white) }
.tag rect { fill: var(--ink); opacity: .88 }
.tag text { fill: white; font-size: 13px; font-weight: 600 }

/* A ride */
#plan.riding { cursor: pointer; touch-action: manipulation }
.route { fill: none; stroke: #17496e; stroke-linecap: round }
.route.reversing { stroke: #c25400 }
#rider { filter: drop-shadow(1px 2px 2px #0005) }
.target {
  fill: none;
  stroke-width: 3.5;
  stroke-linecap: round;
  filter: drop-shadow(0 0 1.5px black);
}
.target circle { stroke: white }
.target path { stroke: #c0281a; stroke-width: 4.5 }
.target:has(path) { filter: drop-shadow(0 0 1.5px white) }

/* The keyboard */
#plan:focus:not(:focus-visible) { outline: none }
#plan-keys {
  display: none;
  position: absolute;
  inset: auto 0 0;
  width: fit-content;
  margin: 0 auto;
  padding: .15rem .6rem;
  border-radius: .4rem;
  background: var(--ink);
  color: white;
  font-size: .8rem;
  pointer-events: none;
}
#plan:focus-visible + #plan-keys { display: block }

/* The beds' labels */
.bed-label rect { fill: #fffaf0; stroke: #a9773f }
.bed-label text { fill: var(--ink); font-size: 11.5px }
.bed-label tspan { font-weight: 700 }

/* The plan is drawn small on a phone, and its labels would be too small to read. */
@media screen and (width < 38rem) {
  .marker { scale: 1.6 }
  .bed-label > *, .tag > * { scale: 1.45 }
}
