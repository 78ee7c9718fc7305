.weave { display: flex; gap: 14px }
.choices { display: grid; flex: 1; align-content: start; gap: 8px }

.lays { display: flex; align-items: center; gap: 4px }
.lays span { width: 5.4em }
.lays button { min-width: 4.2em; border: 1px solid var(--border); background: var(--panel) }

svg { flex: none; width: 75px; height: 112px }
path { fill: none }
.gap { stroke: var(--paper); stroke-width: 11 }
.thread { stroke-width: 7; stroke-linecap: round }
