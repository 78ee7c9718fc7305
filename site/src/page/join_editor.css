ul { display: grid; gap: 4px; margin: 0; padding: 0; list-style: none }
li { margin: 0 }
label { display: flex; align-items: center; gap: 8px }
input { flex: none }

/* A reason has to be read, so it isn't faded with its box. */
label:has(:disabled) { opacity: 1 }
.about { line-height: 1.25 }
.about.muted, .alone { margin: 0; font-size: 0.85rem }
