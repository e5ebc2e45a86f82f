h2 {
  margin: 0 0 0.5rem;
  font-size: 1.1rem;
}

ul {
  display: grid;
  grid-template-columns: repeat(3, 1fr);
  gap: 0.4rem;
  margin: 0;
  padding: 0;
}

li {
  display: grid;
  align-content: start;
  margin: 0;
  padding: 0.45rem 0.2rem;
  border-radius: 0.5rem;
  background: rgb(255 255 255 / 0.06);
  font-size: 0.85rem;
  line-height: 1.3;
  text-align: center;
}

b { font-size: 1.5rem; }

small { color: var(--muted-foreground); }

.pocket { background: linear-gradient(170deg, #a01018, #c4430f); }

.pocket small { color: inherit; }

/* Below the pan, there's less room. */
@media (max-width: 40rem), (max-aspect-ratio: 9 / 10) {
  h2 {
    margin-bottom: 0.2rem;
    font-size: 1rem;
    line-height: 1.2;
  }

  li {
    display: block;
    padding-block: 0.2rem;
  }

  b {
    margin-inline-end: 0.3rem;
    font-size: 1.1rem;
    line-height: 1;
  }

  small {
    display: block;
    font-size: 0.72rem;
  }
}
