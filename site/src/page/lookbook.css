.lookbook { width: min(1000px, 96vw); max-width: none; max-height: 94dvh }

header { display: flex; align-items: center; gap: 16px }
header p { flex: 1; max-width: none }
h2 { flex: none; font-size: 1.5rem }
h2, h3 { font-family: var(--font-heading); letter-spacing: 0 }
h2, p { margin: 0 }
h3 { margin: 18px 0 4px; font-size: 1.15rem }

ul { display: grid; grid-template-columns: repeat(auto-fill, minmax(min(145px, 40%), 1fr)); gap: 14px; margin: 12px 0 0; padding: 0; list-style: none }
li { position: relative; min-width: 0; margin: 0 }

.look { display: grid; gap: 4px; width: 100%; font: italic 600 1rem var(--font-heading); text-align: center; overflow-wrap: anywhere }
.look canvas { width: 100%; border-radius: 12px; background: radial-gradient(circle at 50% 42%, #fff6e6 0 52%, #f1d9c6 52.5%) }
.look.floating canvas { background: radial-gradient(circle at 50% 42%, #fdf3dc 0 52%, #756fa6 52.5%) }
.look:hover canvas { box-shadow: 0 0 0 3px var(--primary) }

.discard { position: absolute; top: 6px; right: 6px; background: var(--panel) }
