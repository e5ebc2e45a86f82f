article {
  padding: 1.1rem 1.2rem 1.4rem;
  border-radius: 0.4rem 0.4rem 0 0;
  background: linear-gradient(170deg, #fff6e0, #f3dfb6 85%);
  color: #3b2113;
}

/* The slip was torn from a pad. */
article, .verdict {
  mask: conic-gradient(from -45deg at bottom, transparent, black 1deg 89deg, transparent 90deg) 50% / 14px 100%;
}

small {
  color: #a3281e;
  font-size: 0.75rem;
  font-weight: 700;
  letter-spacing: 0.12em;
  text-transform: uppercase;
}

h2 {
  margin: 0.1rem 0 0.4rem;
  font-size: 1.65rem;
  line-height: 1.15;
}

p {
  margin: 0;
  font: italic 1.05rem / 1.35 var(--font-heading);
}

ul {
  display: grid;
  gap: 0.4rem;
  margin: 0.8rem 0 0;
  padding: 0.8rem 0 0;
  border-top: 1px dashed #b99a68;
}

li {
  display: grid;
  grid-template-columns: auto 1fr auto;
  gap: 0.5rem;
  align-items: center;
  margin: 0;
  font-size: 0.9rem;
  font-variant-numeric: tabular-nums;
}

.star {
  display: flex;
  color: #9c7b4c;
}

.star :global(svg) {
  width: 1.25rem;
  height: 1.25rem;
}

.earned .star {
  color: #b85400;
  animation: pop 0.5s 1s backwards;
}

.earned .star :global(svg) { fill: #ffab1f; }

/* It covers the slip's torn edge, and so makes it longer. */
.verdict {
  margin-top: -0.6rem;
  padding: 0 1.2rem 1.4rem;
  background: #f3dfb6;
  color: #a3281e;
  font-weight: 700;
}

@keyframes pop {
  from { scale: 0; }
  60% { scale: 1.5; }
}

@media (max-width: 40rem), (max-aspect-ratio: 9 / 10) {
  article { padding: 0.6rem 0.9rem 1rem; }

  small { float: right; }

  h2 {
    margin: 0 0 0.1rem;
    font-size: 1.2rem;
  }

  p { font-size: 0.95rem; }

  ul {
    gap: 0.1rem;
    margin-top: 0.4rem;
    padding-top: 0.4rem;
  }

  /* The slip is above the pan, so a figure that appears mustn't make its wording wrap. */
  li {
    grid-template-columns: auto 1fr 3.25rem;
    gap: 0.3rem;
  }

  b {
    justify-self: end;
    white-space: nowrap;
  }

  .verdict {
    grid-area: verdict;
    margin: 0 0 0.4rem;
    padding: 0.5rem 0.9rem 0.8rem;
    border-radius: 0.4rem 0.4rem 0 0;
  }
}
