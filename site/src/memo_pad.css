.line {
  display: flex;
  gap: 0;
  align-items: center;
  margin: 0;
}

.line > :last-child {
  flex: 1;
  min-width: 0;
  margin: 0;
}

.line > span {
  width: 2.75rem;
  font: bold 0.8rem var(--typewriter);
  text-transform: uppercase;
}

input[type=range] { --primary: var(--red-ink) }

.tools {
  display: grid;
  grid-auto-flow: column;
  grid-auto-columns: minmax(0, 1fr);
  gap: 0.25rem;
}

.tools button {
  flex-direction: column;
  gap: 0.1rem;
  height: auto;
  min-width: 0;
  padding: 0.35rem 0 0.25rem;
  background: none;
  font-size: 0.75rem;
}

.tools button[aria-pressed=true] {
  border-color: var(--ink);
  background: var(--ink);
  color: var(--paper);
}

.history {
  display: flex;
  justify-content: space-between;
  margin: -0.1rem -0.4rem -0.3rem;
}

.tools button[aria-label] svg {
  width: 1.5rem;
  height: 1.5rem;
  fill: currentColor;
}

.inks button :global(svg) { height: 1.25rem }

.swatch {
  width: 2rem;
  border-radius: 3px;
}
