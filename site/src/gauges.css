.gauges {
  display: grid;
  gap: 0.7rem;
}

.gauge {
  display: grid;
  grid-template-columns: 3.4rem 1fr 3.6rem;
  gap: 0.5rem;
  align-items: center;
  font-size: 0.875rem;
  font-variant-numeric: tabular-nums;
}

.gauge > :first-child {
  color: var(--muted-foreground);
  font-weight: 500;
}

.gauge > :nth-child(3) { text-align: end; }

input, progress {
  width: 100%;
  min-width: 0;
}

.speed {
  position: relative;
  display: grid;
  grid-column: span 2;
  grid-template-columns: repeat(4, 1fr);
}

.speed span {
  padding-block: 0.2rem 0.3rem;
  border-bottom: 4px solid;
  font-size: 0.8rem;
  font-weight: 600;
  text-align: center;
}

.speed .current { background: color-mix(in srgb, currentColor 20%, transparent); }

.speed i {
  position: absolute;
  bottom: -5px;
  width: 6px;
  height: 14px;
  border-radius: 3px;
  background: white;
  box-shadow: 0 0 0 2px var(--night);
  translate: -50%;
}

.keys {
  margin: -0.35rem 0 0 3.9rem;
  color: var(--muted-foreground);
  font-size: 0.8rem;
}

@media (hover: none) and (pointer: coarse) {
  .keys { display: none; }
}
