.slider { display: grid; grid-template-columns: auto 1fr; gap: 2px 8px; font-weight: 500 }
.slider span { grid-area: 1 / 1 }
.slider output { grid-area: 1 / 2; justify-self: end; color: var(--muted-foreground); font-weight: 400; font-variant-numeric: tabular-nums }
.slider input { grid-column: 1 / -1; width: 100%; margin: 0 }
