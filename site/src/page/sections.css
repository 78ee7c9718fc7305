.sections { grid-area: sections; display: flex; flex-direction: column; gap: 8px; overflow-y: auto }

header { display: flex; align-items: center; justify-content: space-between }
footer { display: flex; gap: 6px }
footer > :global(*) { flex: 1 }

.hint { flex: none; min-height: 2.8em; margin: 0; font-size: 0.8rem; text-align: center }

ul { display: grid; gap: 2px; margin: 0 -6px; padding: 0; list-style: none }
li { min-width: 0; margin: 0 }
li button { display: flex; align-items: center; gap: 10px; width: 100%; padding: 5px 8px; border-radius: 10px; text-align: start }
li button:hover { background: var(--muted) }
li button[aria-pressed="true"] { background: var(--muted); box-shadow: inset 0 0 0 1.5px var(--primary) }

.about { display: grid; flex: 1; min-width: 0; line-height: 1.3 }
.about small { overflow: hidden; color: var(--muted-foreground); text-overflow: ellipsis; white-space: nowrap }

.letter { display: grid; flex: none; place-items: center; width: 26px; height: 26px; border-radius: 50%; color: #2b1d20; font: 700 13px var(--font-sans) }
