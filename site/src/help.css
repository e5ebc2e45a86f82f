.falls {
  display: grid;
  grid-template-columns: repeat(3, 1fr);
  gap: 0.5rem;
}

figure {
  margin: 0;
  padding: 0.6rem 0.5rem 0.4rem;
  border-radius: 0.5rem;
  background: #3c1f07;
  text-align: center;
}

figcaption { color: #f6dfc0; }

dl {
  display: grid;
  grid-template-columns: auto 1fr;
  gap: 0.6rem 1rem;
}

dt {
  color: #ffb347;
  font-weight: 700;
}

dd { margin: 0; }

/* The button takes the focus, and would scroll the instructions to their end if it were down there. */
footer {
  position: sticky;
  bottom: -1.5rem;
  margin-bottom: -1.5rem;
  padding-block: 0.75rem;
  background: inherit;
}
