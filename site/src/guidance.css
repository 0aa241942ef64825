.guidance {
  margin: 0;
  padding: 0.45rem 0.8rem;
  border-radius: 6px;
  background: #1d2524;
  color: var(--paper);
  text-align: center;
}

b { color: #ffd98a }
button { text-decoration: underline }

/* This leaves room for the longest line, so that the wall doesn't shift in the middle of a stroke. */
@media (width < 1250px) {
  .guidance {
    align-content: center;
    min-height: calc(2lh + 0.9rem);
  }
}

@media (width < 520px) {
  .guidance {
    min-height: calc(3lh + 0.9rem);
    font-size: 0.82rem;
    line-height: 1.25;
  }
}
