/* The pointer is scaled by the width alone, so the chart must stay square. Its panel scrolls instead. */
svg { display: block; flex: none; width: 100%; min-width: 200px; max-width: 260px; margin-inline: auto; cursor: crosshair; touch-action: none; user-select: none }

polygon { stroke: #fbf3e2; stroke-width: 0.4 }
text { fill: var(--muted-foreground); font-size: 11px; text-anchor: middle }
line { stroke: #2b1d20; stroke-width: 2; stroke-dasharray: 5 4; stroke-linecap: round }

.feature { fill: #f3d3bd; stroke: #c9a189 }
.parting { fill: none; stroke: var(--panel); stroke-width: 3.5; stroke-linecap: round }
.letter { fill: #2b1d20; font-size: 15px; font-weight: 700 }

.cursor { fill: none; stroke: none }
svg:focus-visible .cursor { stroke: #2b1d20; stroke-width: 2.5 }
svg:focus:not(:focus-visible) { outline: none }
