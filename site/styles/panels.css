.panel {
  display: grid;
  gap: .65rem;
  margin: 0;
  padding: .9rem 1rem;
  border: 1px solid var(--border);
  border-radius: .75rem;
  background: var(--card);
}
.panel h2 { margin: 0; font-size: 1.1rem }
.panel p { margin: 0 }
.panel .alert { font-size: .875rem }

/* The results */
.report { display: grid; gap: .75rem }
/* A survey is nearly always over before this begins. */
.report[aria-busy=true] { opacity: .55; transition: opacity .2s .4s }

.total { display: grid; color: var(--muted-foreground) }
.total strong { font: 700 2.4rem/1.1 var(--font-heading); color: var(--primary-text) }

.share-bar { height: .6rem; overflow: hidden; border-radius: 1rem; background: #e3a38c }
.share-bar div { height: 100%; background: #3f9152; transition: width .25s }

.figures { display: grid; gap: .15rem; margin: 0; font-size: .9rem }
.figures div { display: flex; justify-content: space-between; gap: 1rem }
.figures dt { font-size: inherit; font-weight: 400; color: var(--muted-foreground) }
.figures dd { margin: 0; font-variant-numeric: tabular-nums }

.findings {
  display: grid;
  margin: 0 -.5rem;
  padding: .4rem 0 0;
  border-top: 1px solid var(--border);
  list-style: none;
}
.findings li {
  display: flex;
  align-items: center;
  gap: .6rem;
  margin: 0;
  padding: .3rem .5rem;
  border-radius: .5rem;
  line-height: 1.25;
}
.findings li:hover { background: var(--muted) }
.findings b { font-size: .9rem; font-weight: 600 }
.findings small { display: block; color: var(--muted-foreground) }
.pin {
  flex: none;
  display: grid;
  place-items: center;
  width: 1.55rem;
  height: 1.55rem;
  border-radius: 50%;
  background: var(--pin);
  color: white;
  font-size: .8rem;
  font-weight: 700;
}
.all-clear {
  display: flex;
  align-items: center;
  gap: .5rem;
  color: var(--primary-text);
  font-size: .9rem;
}

/* The key */
.legend {
  display: flex;
  flex-wrap: wrap;
  justify-content: center;
  gap: .25rem .7rem;
  margin: 0;
  padding: 0;
  list-style: none;
  font-size: .78rem;
}
.legend li { display: flex; align-items: center; gap: .3rem; margin: 0 }
.swatch {
  flex: none;
  width: 1.15rem;
  height: 1.15rem;
  border-radius: .25rem;
  outline: 1px solid #0003;
  outline-offset: -1px;
}

/* Her chair */
.chair-form { gap: .5rem }
.diagram { width: 100%; height: 8.5rem }
.measure {
  display: grid;
  grid-template-columns: 1fr auto;
  align-items: center;
  gap: 0 .35rem;
  font-size: .9rem;
}
.measure label {
  display: flex;
  align-items: center;
  justify-content: space-between;
  gap: .5rem;
  font-size: inherit;
}
.measure label input {
  width: 5.2rem;
  min-height: 0;
  height: 1.85rem;
  padding: 0 .45rem;
  text-align: end;
}
.measure > span { color: var(--muted-foreground) }
.measure input[type=range] { grid-column: 1 / -1; width: 100%; margin: 0 }
.heights p { display: flex; justify-content: space-between; margin-bottom: .2rem; font-size: .9rem }
.heights p span:first-child { font-weight: 500 }
.heights .measure { margin-bottom: .3rem }
.surfaces { display: grid; gap: .45rem; margin-top: .25rem }

/* The tools */
.tools { display: grid; grid-template-columns: repeat(auto-fit, minmax(4.2rem, 1fr)); gap: .3rem }
.tools button {
  display: grid;
  justify-items: center;
  gap: .15rem;
  padding: .4rem .1rem .25rem;
  border: 1px solid var(--border);
  border-radius: .6rem;
  background: var(--card);
  font-size: .82rem;
  white-space: nowrap;
}
.tools button:hover { border-color: var(--primary-text) }
.tools button[aria-pressed=true] {
  border-color: var(--primary-text);
  box-shadow: 0 0 0 1.5px var(--primary-text);
  color: var(--primary-text);
  font-weight: 600;
}
.tools svg { width: 1.7rem; height: 1.7rem }
.options {
  display: flex;
  flex-wrap: wrap;
  align-items: center;
  gap: .25rem 1.1rem;
  min-height: 2.3rem;
  font-size: .9rem;
}
.option { display: flex; align-items: center; gap: .5rem; font-variant-numeric: tabular-nums }
.option input { width: 7.5rem }
.options p { flex: 1; margin: 0; line-height: 1.2 }
.readout {
  min-height: 1.4rem;
  margin: 0;
  text-align: center;
  font-size: .85rem;
  color: var(--muted-foreground);
  font-variant-numeric: tabular-nums;
}

/* The table of beds */
.beds { --row-background: var(--card); grid-column: 1 / -1; grid-template-columns: minmax(0, 1fr) }
.share { display: inline-flex; align-items: center; gap: .5rem; font-variant-numeric: tabular-nums }
.share .share-bar { flex: none; width: 5rem }
.share span { min-width: 2.6rem; text-align: end }

/* The patio's size */
.size-form { display: grid; gap: .7rem }
.setting p { display: flex; justify-content: space-between; margin: 0; font-size: .9rem }
.setting input { width: 100% }
.openings { display: grid; gap: .35rem; margin: 0; padding: 0; border: 0; font-size: .9rem }
.openings legend { margin-bottom: .35rem; padding: 0; font: inherit }
.openings label { font-size: inherit }

/* Help */
.help { width: min(38rem, 100% - 2rem); max-width: none }
.help h2 { outline: none }
.help h3 { margin: 1rem 0 .25rem; font-size: 1rem }
.help p { margin-block: .5rem }

@media (width < 38rem) {
  .tools { grid-template-columns: repeat(4, 1fr) }
  .options { min-height: 3.4rem }
  .readout { font-size: .75rem }
}
