@import "stet/look";

@palette { color: #7fd1b9 }

:root {
  --radius: 6px;
  --font-heading: "Iowan Old Style", "Palatino Linotype", Palatino, Georgia, "Liberation Serif", serif;
  --typewriter: "American Typewriter", "Courier Prime", "Courier New", "Liberation Mono", monospace;
  --cabinet: #26302f;
  --paper: #faf5e6;
  --ink: #2d2a26;
  --faded-ink: #6b6355;
  --red-ink: #b23a2e;
}

html, body { background: var(--cabinet) }

/* A sheet of office stationery. */
.paper {
  display: grid;
  grid-template-columns: minmax(0, 1fr);
  align-content: start;
  gap: 0.5rem;
  padding: 0.75rem 0.9rem;
  border-radius: 3px;
  background: var(--paper);
  box-shadow: 0 2px 10px rgb(0 0 0 / 0.35);
  color: var(--ink);
}

.paper h2 {
  margin: 0;
  padding-bottom: 0.3rem;
  border-bottom: 3px double var(--red-ink);
  color: var(--red-ink);
  font: bold 0.9rem var(--font-heading);
  letter-spacing: 0.18em;
  text-transform: uppercase;
  outline: none;
}

.paper p { margin: 0 }
.paper > p { color: inherit }

.typed { font: 0.82rem / 1.35 var(--typewriter) }

dialog.paper {
  gap: 0.7rem;
  width: min(36rem, 100vw - 1.5rem);
  padding: 1.25rem 1.5rem;
}

dialog.paper > * { margin: 0 }

dialog.paper footer {
  display: flex;
  flex-wrap: wrap;
  justify-content: end;
  gap: 0.5rem;
}

.thumbnails {
  display: grid;
  grid-template-columns: repeat(3, minmax(0, 1fr));
  gap: 0.4rem;
}
