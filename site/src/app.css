.office {
  display: grid;
  grid-template: auto minmax(0, 1fr) / minmax(0, 1fr) 18.5rem;
  gap: 0.6rem 1rem;
  height: 100dvh;
  padding: 0.6rem 1rem 0.9rem;
  background: var(--cabinet);
}

header {
  display: flex;
  grid-column: 1 / -1;
  align-items: center;
  gap: 0.25rem 1rem;
}

h1 {
  margin: 0;
  color: var(--paper);
  font-size: 1.75rem;
  white-space: nowrap;
}

header p {
  margin: 0;
  color: #aebbb6;
}

main {
  display: grid;
  grid-template: auto minmax(0, 1fr) auto / minmax(0, 1fr);
  gap: 0.6rem;
}

aside {
  display: flex;
  flex-direction: column;
  gap: 0.7rem;
  overflow-y: auto;
}

.menu {
  display: flex;
  gap: 0.4rem;
  margin-inline-start: auto;
}

@media (width < 1120px) {
  header > p { display: none }
}

/* A narrow or short window scrolls, with the paperwork below the wall. */
@media (width < 900px), (height < 480px) {
  .office {
    grid-template: none / minmax(0, 1fr);
    height: auto;
    padding-inline: 0.6rem;
  }

  header { flex-wrap: wrap }
  h1 { font-size: 1.5rem }
  main { grid-template-rows: auto min((100vw - 1.2rem) * 0.625 + 2.75rem, 80dvh) auto }

  aside {
    display: grid;
    grid-template-columns: repeat(auto-fit, minmax(17rem, 1fr));
    align-items: start;
  }
}

@media (width < 640px) {
  .menu {
    justify-content: space-between;
    gap: 0;
    width: 100%;
  }

  .menu button { padding-inline: 0.4rem }
  .menu .ghost :global(svg) { display: none }
}
