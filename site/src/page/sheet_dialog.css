.portrait { width: min(1080px, 96vw); max-width: none; max-height: 96dvh; padding: 16px }

header { display: flex; flex-wrap: wrap; align-items: center; gap: 12px; margin-bottom: 12px }
header > input { flex: 1 1 12em; width: auto; font: italic 600 1.2rem var(--font-heading) }

canvas { display: block; max-width: 100%; max-height: calc(96dvh - 100px); margin: auto; box-shadow: 0 1px 8px #0003 }
