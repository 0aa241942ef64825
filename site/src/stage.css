/* The buttons have a row of their own, so they can't cover the wall however large they are. */
.stage {
  display: grid;
  grid-template: minmax(0, 1fr) minmax(2.75rem, auto) / minmax(0, 1fr);
  min-height: 0;
}

canvas {
  width: 100%;
  height: 100%;
  cursor: grab;
  touch-action: none;
}

canvas.can-draw { cursor: crosshair }

.camera {
  display: flex;
  place-self: end;
  padding: 0.15rem;
}

.camera button { color: var(--paper) }

.camera button[aria-pressed=true] {
  background: var(--paper);
  color: var(--ink);
}
