.office {
  display: grid;
  grid-template: auto minmax(0, 1fr) / minmax(0, 1fr) 18.5rem;
  gap: 0.6rem 1rem;
  height: 100dvh;
  padding: 0.6rem 1rem 0.9rem;
  background: var(--cabinet);
}

header {
  display: flex;
  grid-column: 1 / -1;
  align-items: center;
  gap: 0.25rem 1rem;
}

h1 {
  margin: 0;
  color: var(--paper);
  font-size: 1.75rem;
  white-space: nowrap;
}

header p {
  margin: 0;
  color: #aebbb6;
}

main {
  display: grid;
  grid-template: auto minmax(0, 1fr) auto / minmax(0, 1fr);
  gap: 0.6rem;
}

aside {
  display: flex;
  flex-direction: column;
  gap: 0.7rem;
  overflow-y: auto;
}

.menu {
  display: flex;
  gap: 0.4rem;
  margin-inline-start: auto;
}
