figure {
  margin: 0;
  text-align: center;
}

svg, div {
  display: grid;
  place-items: center;
  width: 100%;
  aspect-ratio: 133 / 83;
  border: 1px solid #b9ae94;
  background: white;
}

div {
  border-style: dashed;
  background: none;
  color: var(--faded-ink);
}

figcaption {
  margin: 0.1rem 0 0;
  color: var(--faded-ink);
  font-size: 0.72rem;
}
