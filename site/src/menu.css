.menu {
  display: flex;
  gap: 0.15rem;
  min-width: 0;
}

.has-more > :global([role="tablist"]) {
  mask-image: linear-gradient(to left, rgb(0 0 0 / 0.15), black 1.75rem);
}

/* This is beside the row and not over it, so that it never covers a card. */
.turn {
  display: grid;
  flex: none;
  place-content: center;
  justify-items: center;
  width: 2.25rem;
  margin-block: 0.2rem;
  border-radius: 0.6rem;
  color: #ffb347;
  font-size: 0.7rem;
  font-weight: 600;
}

.turn > :global(svg) {
  width: 1.6rem;
  height: 1.6rem;
}

.order {
  position: relative;
  display: grid;
  justify-items: center;
  color: #ffc766;
}

.order > :global(svg) {
  width: 2.6rem;
  height: 2.4rem;
}

.order > :global(svg:not(:has(polyline))) { padding: 0.45rem; }

polyline {
  fill: none;
  stroke-width: 10;
  stroke-linecap: round;
  stroke-linejoin: round;
}

.stars {
  color: rgb(255 255 255 / 0.28);
  font-size: 0.7rem;
  line-height: 1.1;
}

.stars b { color: #ffb347; }
