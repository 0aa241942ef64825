@import "stet/look";

@palette { color: #7fd1b9; gray: warm }

:root {
  --radius: 6px;
  --font-heading: "Iowan Old Style", "Palatino Linotype", Palatino, Georgia, "Liberation Serif", serif;
  --typewriter: "American Typewriter", "Courier Prime", "Courier New", "Liberation Mono", monospace;
  --cabinet: #26302f;
  --paper: #faf5e6;
  --ink: #2d2a26;
  --faded-ink: #6b6355;
  --red-ink: #b23a2e;
}

body { background: var(--cabinet) }
