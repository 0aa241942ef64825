.pictures {
  display: grid;
  gap: 0.7rem;
  outline: none;
}

article {
  display: grid;
  grid-template: auto auto / 9.5rem minmax(0, 1fr);
  gap: 0.4rem 0.9rem;
}

article > :global(svg) { grid-row: span 2 }

h3 {
  align-self: end;
  margin: 0;
  font: bold 1.05rem / 1.15 var(--font-heading);
}

.actions {
  display: flex;
  flex-wrap: wrap;
  align-self: start;
  gap: 0.35rem;
}

@media (width < 640px) {
  article { grid-template-columns: 7rem minmax(0, 1fr) }
  article > :global(svg) { grid-row: auto }
  h3 { align-self: center }
  .actions { grid-column: span 2 }
}
