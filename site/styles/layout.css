html, body { background: var(--paper) }

.app { max-width: 110rem; margin: 0 auto; padding: 0 1.25rem 2rem }

.masthead {
  display: flex;
  flex-wrap: wrap;
  align-items: center;
  gap: .5rem .75rem;
  padding: .75rem 0;
}
.masthead > svg { width: 2rem; height: 2rem; color: var(--primary-text) }
.masthead hgroup { flex: 1 1 14rem }
.masthead h1 { margin: 0; font-size: 1.45rem; line-height: 1.15 }
.masthead p { margin: 0; font-size: .875rem; color: var(--muted-foreground) }

main {
  display: grid;
  grid-template-columns: 16rem minmax(0, 1fr) 18.5rem;
  gap: 1.25rem;
  align-items: start;
}
.workbench { grid-column: 2; display: grid; grid-template-columns: minmax(0, 1fr); gap: .5rem }
.actions { display: flex; flex-wrap: wrap; align-items: center; gap: .15rem }

/* With less room the plan comes first, and the two side panels go under it. */
@media (width < 72rem) {
  main { grid-template-columns: repeat(2, minmax(0, 1fr)); gap: 1rem }
  .workbench { grid-column: 1 / -1; grid-row: 1 }
}

@media screen and (width < 38rem) {
  .app { padding-inline: .75rem }
  main { grid-template-columns: minmax(0, 1fr) }
  .report { grid-row: 2 }
  .actions { width: 100%; justify-content: space-between; gap: 0 }
  .actions button { padding-inline: .5rem }
  .actions .caption {
    position: absolute;
    width: 1px;
    height: 1px;
    overflow: hidden;
    clip-path: inset(50%);
  }
}

@media print {
  html, body { background: none }
  .app { print-color-adjust: exact }
  .app :is(.actions, .tools, .options, .readout, .cursor, input[type=range], [aria-label^="Soil height"]) {
    display: none;
  }
  .panel { break-inside: avoid }
}
