.order {
  position: relative;
  display: grid;
  justify-items: center;
  color: #ffc766;
}

.order > :global(svg) {
  width: 2.6rem;
  height: 2.4rem;
}

.order > :global(svg:not(:has(polyline))) { padding: 0.45rem; }

polyline {
  fill: none;
  stroke-width: 10;
  stroke-linecap: round;
  stroke-linejoin: round;
}

.stars {
  color: rgb(255 255 255 / 0.28);
  font-size: 0.7rem;
  line-height: 1.1;
}

.stars b { color: #ffb347; }
