.stage {
  position: relative;
  min-height: 0;
}

canvas {
  position: absolute;
  inset: 0;
  width: 100%;
  height: 100%;
  cursor: grab;
  touch-action: none;
}

canvas.can-write { cursor: crosshair }

.camera {
  position: absolute;
  right: 0.6rem;
  bottom: 0.6rem;
  display: flex;
  padding: 0.15rem;
  border-radius: 8px;
  background: rgb(38 48 47 / 0.92);
}

.camera button { color: var(--paper) }

.camera button[aria-pressed=true] {
  background: var(--paper);
  color: var(--ink);
}

/* On a small wall the buttons would cover too much, so they go below it. */
@media (width < 900px), (height < 480px) {
  canvas { height: calc(100% - 2.75rem) }

  .camera {
    right: 0;
    bottom: 0;
  }
}
