/* The drawing has to fill its element for the pointer to line up, so its height is limited by way of its width. */
.board { width: min(100%, max(100dvh - 17.5rem, 22rem) * var(--shape)); margin-inline: auto }
#plan { display: block; width: 100%; user-select: none }
#plan text { text-anchor: middle; dominant-baseline: central }
.textures { position: absolute; width: 0; height: 0 }

.paving { fill: url(#paving) }
.gravel { fill: url(#gravel) }
.lawn { fill: url(#lawn) }
.steps { fill: url(#steps) }
.furniture { fill: url(#furniture) }
.wall { fill: url(#wall) }
.soil { fill: url(#soil) }
.shadows { fill: #2a2014; opacity: .22 }
.steps-edge { stroke: #6f6a62; stroke-width: 1.5; stroke-linecap: round }
.furniture-edge { stroke: #5b4d73; stroke-width: 2; stroke-linecap: round }
.bed-frame { stroke: #a9773f; stroke-width: 4; stroke-linecap: round }

.fence { fill: none; stroke: #6b6660; stroke-width: 4 }
.house { fill: light-dark(#e4dccd, #35322d) }
.door rect { fill: #24618c }
.door text { fill: white; font-weight: 600 }
.scale { fill: var(--muted-foreground) }
