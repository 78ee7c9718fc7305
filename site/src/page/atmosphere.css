.atmosphere { display: grid; grid-template-columns: repeat(auto-fit, minmax(230px, 1fr)); gap: 10px 24px }

.swatches { display: flex; align-items: center; gap: 6px }
.swatches span { margin-right: 2px; font-weight: 500 }

.swatch { flex: none; width: 22px; height: 22px; min-height: 0; border-radius: 50%; box-shadow: inset 0 0 0 1px #0003 }
.swatch[aria-pressed="true"] { box-shadow: 0 0 0 2px var(--panel), 0 0 0 4px var(--primary) }

@media (min-width: 1500px) {
  .atmosphere { grid-template-columns: 1fr 1fr }
}
