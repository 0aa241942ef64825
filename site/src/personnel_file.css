section.paper { background: #f3e2b8 }

.identity {
  display: flex;
  align-items: center;
  gap: 0.7rem;
}

canvas {
  flex: none;
  width: 5.25rem;
  height: 5.25rem;
  border: 3px solid white;
  box-shadow: 0 1px 3px rgb(0 0 0 / 0.3);
  rotate: -2deg;
}

h3 {
  margin: 0;
  font: bold 1.1rem / 1.15 var(--font-heading);
}

hgroup p, dt {
  color: var(--faded-ink);
  font-size: 0.78rem;
  line-height: 1.3;
}

dl {
  display: grid;
  grid-template-columns: auto 1fr;
  align-items: baseline;
  gap: 0.05rem 0.5rem;
  margin: 0;
}

dd {
  margin: 0;
  font-size: 0.82rem;
  font-variant-numeric: tabular-nums;
  line-height: 1.35;
  text-align: end;
}

.tucking {
  color: var(--red-ink);
  font-weight: bold;
}

.review {
  min-height: calc(4lh + 0.5rem);
  padding-top: 0.4rem;
  border-top: 1px dashed #b5a273;
}
