@import "stet/look";

@palette { color: #1f6a6b; gray: warm }

:root {
  --font-heading: "Iowan Old Style", "Palatino Linotype", Palatino, Georgia, serif;
  --font-size: 14px;
  --spacing: 3.5px;
  --radius: 10px;
  --paper: light-dark(#f8f1e6, #1d1a1a);
  --panel: light-dark(#fffcf6, #272322);
}

body { background: var(--paper) }

.salon {
  display: grid;
  grid-template:
    "masthead masthead masthead" auto
    "sections studio chain" minmax(0, 1fr)
    / 290px minmax(0, 1fr) 350px;
  gap: 12px;
  height: 100dvh;
  padding: 12px;
}

.masthead { grid-area: masthead; display: flex; flex-wrap: wrap; align-items: center; gap: 8px }
.masthead h1 { margin: 0 auto 0 6px; font-size: 1.7rem; font-style: italic; font-weight: 600 }

.studio { grid-area: studio; display: grid; grid-template-rows: minmax(0, 1fr) auto; gap: 12px }

.panel { padding: 14px; border: 1px solid var(--border); border-radius: 16px; background: var(--panel) }
.panel h2 { margin: 0; font-family: var(--font-heading); letter-spacing: 0; font-size: 1.25rem }

/* With less room, the head stays in view while the panels scroll beside it. */
@media (max-width: 1099px) {
  .salon {
    grid-template: "masthead masthead" auto "studio sections" auto "studio chain" 1fr / minmax(0, 1fr) 340px;
    height: auto;
    min-height: 100dvh;
  }

  .studio { position: sticky; top: 12px; height: max(100dvh - 80px, 420px) }
}

/* On a phone, the head stays at the top and everything scrolls under it. */
@media (max-width: 699px) {
  :root { scroll-padding-top: 47dvh }
  .salon { display: flex; flex-direction: column; gap: 10px; padding: 10px }
  .studio { display: contents }
  .masthead { gap: 6px }
  .masthead h1 { flex-basis: 100%; font-size: 1.45rem }
  .masthead .browse { margin-left: auto }
}
