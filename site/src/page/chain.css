.chain { grid-area: chain; display: flex; flex-direction: column; gap: 12px; overflow-y: auto }

header { display: flex; align-items: center; gap: 10px }
p { margin: 0 }

.no-steps { padding: 16px; border: 1px dashed var(--border); border-radius: 10px; text-align: center }

.captions { display: flex; justify-content: space-between; padding-right: 38px; font-weight: 500 }
.captions :last-child { color: var(--muted-foreground); font-weight: 400 }

.steps :global(ul) { gap: 3px; margin: 4px 0 }
.steps :global(li) { gap: 0; padding: 0; border: 0; background: none }

.step { display: flex; flex: 1; align-items: center; gap: 2px; min-width: 0 }
.step .plain { flex: 1; min-width: 0; padding: 5px 8px; border-radius: 10px; text-align: start }
.step .plain:hover { background: var(--muted) }
.step .plain[aria-pressed="true"] { background: var(--muted); box-shadow: inset 0 0 0 1.5px var(--primary) }

.summary { display: grid; grid-template-columns: 1fr auto; line-height: 1.3 }
.summary small { grid-column: 1 / -1; color: var(--muted-foreground) }
.outcome, .left { font-variant-numeric: tabular-nums }

.failed :is(b, .outcome) { color: light-dark(#a23a26, #f2a08e); font-weight: 700 }
.skipped .summary { color: var(--muted-foreground) }

.ends { display: flex; align-items: center; justify-content: space-between; padding-top: 8px; border-top: 1px solid var(--border) }
.left { color: var(--muted-foreground) }

.add { display: flex; flex-wrap: wrap; gap: 6px }
.add button { flex: auto }
