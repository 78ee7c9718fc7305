/* The messages have a row of their own under the scene, so they can't cover her. */
.stage { display: grid; grid-template: minmax(0, 1fr) fit-content(30%) / minmax(0, 1fr); min-height: 0 }

.scene {
  position: relative;
  overflow: hidden;
  border-radius: 16px;
  background:
    radial-gradient(circle at 50% 40%, #fff6e6 0 min(33vh, 40%), #e9c48f calc(min(33vh, 40%) + 1px) calc(min(33vh, 40%) + 3px), transparent calc(min(33vh, 40%) + 4px)),
    repeating-linear-gradient(90deg, #f1d9c6 0 26px, #eed2bd 0 28px);
  color-scheme: light;
}

/* The salon's wall gives way to the sky as the gravity falls. */
.night {
  position: absolute;
  inset: 0;
  background:
    radial-gradient(circle at 50% 40%, #fdf3dc 0 min(33vh, 40%), transparent calc(min(33vh, 40%) + 4px)),
    radial-gradient(circle at 12% 71%, #fff 0 1px, transparent 2px) 0 0 / 211px 157px,
    radial-gradient(circle at 63% 18%, #fff9 0 1px, transparent 2px) 0 0 / 139px 233px,
    radial-gradient(circle at 88% 45%, #fffb 0 0.5px, transparent 1.5px) 0 0 / 167px 127px,
    radial-gradient(circle at 21% 23%, #ffe9b8 0 1.5px, transparent 2.5px) 0 0 / 283px 271px,
    linear-gradient(#4a4f8c, #9a8bbd);
  transition: opacity 0.8s;
}

canvas {
  position: absolute;
  inset: 0;
  width: 100%;
  height: 100%;
  cursor: grab;
  touch-action: none;
  outline-offset: -3px;
}

canvas:active { cursor: grabbing }

.views {
  position: absolute;
  bottom: 10px;
  left: 50%;
  display: flex;
  gap: 2px;
  padding: 3px;
  border-radius: 12px;
  background: #fffcf6ee;
  box-shadow: 0 1px 6px #3a222633;
  translate: -50%;
}

.views button { color: #3a2226 }
.views button:is(:hover, [aria-pressed="true"]) { background: #ecdfcb }

@media (max-width: 699px) {
  .stage { position: sticky; top: 0; z-index: 1; height: 46dvh; background: var(--paper); box-shadow: 0 0 0 10px var(--paper) }
}
