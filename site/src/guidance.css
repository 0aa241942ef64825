.guidance {
  margin: 0;
  padding: 0.45rem 0.8rem;
  border-radius: 6px;
  background: #1d2524;
  color: var(--paper);
  text-align: center;
}

b { color: #ffd98a }
button { text-decoration: underline }
