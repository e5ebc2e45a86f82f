@import "stet/look";

@palette { color: #ff9a1f; gray: warm }

:root {
  --night: #1b1016;
  --font-heading: "Iowan Old Style", "Palatino Linotype", Palatino, Georgia, serif;
}

body { background: radial-gradient(ellipse at 45% 55%, #3a1a1c, var(--night) 70%) fixed; }

main {
  display: grid;
  grid-template: "title stage side" 100dvh / 13.5rem minmax(0, 1fr) 20rem;
  gap: 0 1rem;
  max-width: 110rem;
  margin-inline: auto;
  padding-inline: 1.25rem;
  background: none;
}

.stage {
  display: grid;
  place-content: center;
  container-type: size;
}

/* The picture is 8 wide by 7 high, and as large as fits. */
canvas {
  width: min(100cqw, 100cqh * 8 / 7);
  aspect-ratio: 8 / 7;
  cursor: crosshair;
  touch-action: none;
  user-select: none;
}

aside {
  display: grid;
  gap: 1.1rem;
  align-content: center;
}
