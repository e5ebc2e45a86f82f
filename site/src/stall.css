.stall {
  display: grid;
  gap: 0.4rem;
  container-type: inline-size;
  font-variant-numeric: tabular-nums;
}

.till, .till span {
  display: flex;
  gap: 0.4rem;
  align-items: center;
  color: #f6dfc0;
}

.till { justify-content: space-between; }

.till h2 {
  margin: 0;
  font-size: 1.3rem;
}

.till b { font-size: 1.3rem; }

#takings {
  min-width: 3.4rem;
  color: #ffb347;
  text-align: end;
}

/* These are always as high, so that neither a customer nor closing time can move the pan. */
ul, .closing { height: 15rem; }

.closing {
  display: grid;
  gap: 0.2rem;
  align-content: center;
  padding-inline: 15%;
  border-radius: 0.5rem;
  background: #3c1f07;
  color: #f6dfc0;
}

.closing h3 { font-size: 1.5rem; }

.closing p {
  display: flex;
  align-items: baseline;
  justify-content: space-between;
  margin: 0;
}

.closing b {
  color: #ffb347;
  font-size: 1.4rem;
}

ul {
  display: grid;
  grid-auto-rows: minmax(0, 1fr);
  gap: 0.3rem;
  margin: 0;
  padding: 0;
}

.customer {
  position: relative;
  display: grid;
  grid-template:
    "sketch title   price"
    "sketch wording wording"
    "sketch hint    time"
    / 4.2rem minmax(0, 1fr) auto;
  gap: 0 0.5rem;
  align-content: center;
  align-items: center;
  margin: 0;
  padding: 0 0.5rem 0.15rem;
  overflow: hidden;
  border-radius: 0.5rem;
  background: #3c1f07;
  color: #f6dfc0;
  font-size: 0.8rem;
  line-height: 1.3;
  animation: arrive 0.5s;
}

.customer > :global(svg) {
  grid-area: sketch;
  width: 100%;
  height: 3.2rem;
}

.customer h3 { grid-area: title; }

h3 {
  margin: 0;
  color: white;
  font: 700 1.05rem / 1.2 var(--font-heading);
}

.wording {
  grid-area: wording;
  font-size: 0.75rem;
}

.hint { grid-area: hint; }

.price {
  grid-area: price;
  justify-self: end;
  color: #ffb347;
  font-size: 1.05rem;
  line-height: 1.2;
}

.time-left {
  grid-area: time;
  justify-self: end;
}

.customer i {
  position: absolute;
  inset: auto auto 0 0;
  height: 3px;
  background: #ffb347;
}

.till .late, .late .time-left { color: #ff7a66; }

.late i { background: #ff7a66; }

@keyframes arrive {
  from { background: #9a5410; }
}

@media (max-width: 40rem), (max-aspect-ratio: 9 / 10), (max-height: 30rem) {
  .stall, ul { gap: 0.2rem; }

  .till { line-height: 1.2; }

  ul, .closing { height: 8.2rem; }

  .customer {
    grid-template:
      "sketch title   hint    price"
      "sketch wording wording time"
      / 3.8rem auto minmax(0, 1fr) auto;
    line-height: 1.15;
  }

  .customer > :global(svg) { height: 2.2rem; }

  .customer h3, .price { font-size: 1rem; }

  .hint {
    justify-self: end;
    font-size: 0.75rem;
  }

  /* On a small phone, the words shrink so that they don't wrap. */
  @container (width < 22rem) {
    .customer {
      grid-template-columns: 2.6rem auto minmax(0, 1fr) auto;
      column-gap: 0.25rem;
      padding-inline: 0.25rem;
    }

    .wording, .hint { font-size: 3.6cqw; }
  }
}
