.filters {
  display: grid;
  grid-template-columns: repeat(10, minmax(0, 1fr));
  gap: 0.35rem;
}

button {
  position: relative;
  display: grid;
  justify-items: center;
  gap: 0;
  padding: 0.3rem 0 0.35rem;
  border-radius: 6px;
  background: #3a4745;
  color: var(--paper);
  font-size: clamp(0.68rem, 1.1vw, 0.8rem);
  line-height: 1.25;
  text-align: center;
  white-space: nowrap;
  transition: background 0.15s;
}

button:hover { background: #4b5b58 }

button[aria-pressed=true] {
  background: var(--paper);
  color: var(--ink);
}

small {
  color: inherit;
  font-size: 0.7rem;
  opacity: 0.75;
}

.picture {
  display: grid;
  place-items: center;
  width: 2.75rem;
  height: 2.75rem;
  font-size: 1.5rem;
}

.outcome {
  position: absolute;
  top: 0.25rem;
  right: 0.25rem;
  display: grid;
  padding: 0.15rem;
  border-radius: 50%;
  background: #1d2524;
  color: #aebbb6;
}

.outcome.found {
  background: #7fd1b9;
  color: #1d2524;
}

@media (width < 640px) {
  .filters { grid-template-columns: repeat(5, minmax(0, 1fr)) }
  button { font-size: 0.72rem }
  small { display: none }

  .picture {
    width: 2rem;
    height: 2rem;
  }
}
