html, body { background: var(--paper) }

.app { max-width: 110rem; margin: 0 auto; padding: 0 1.25rem 2rem }

.masthead { display: flex; flex-wrap: wrap; align-items: center; gap: .5rem .75rem; padding: .75rem 0 }
.masthead > svg { width: 2rem; height: 2rem; color: var(--primary-text) }
.masthead hgroup { flex: 1 1 14rem }
.masthead h1 { margin: 0; font-size: 1.45rem; line-height: 1.15 }
.masthead p { margin: 0; font-size: .875rem; color: var(--muted-foreground) }

main { display: grid; grid-template-columns: 16rem minmax(0, 1fr) 18.5rem; gap: 1.25rem; align-items: start }
.workbench { grid-column: 2; display: grid; grid-template-columns: minmax(0, 1fr); gap: .5rem }
.actions { display: flex; flex-wrap: wrap; align-items: center; gap: .15rem }
