@import "stet/look";

@palette { color: #ff9a1f; gray: warm }

:root {
  --night: #1b1016;
  --font-heading: "Iowan Old Style", "Palatino Linotype", Palatino, Georgia, serif;
}

html { background: var(--night); }

body { background: radial-gradient(ellipse at 45% 55%, #3a1a1c, var(--night) 70%) fixed; }

main {
  display: grid;
  grid-template:
    "header header" auto
    "stage  counter" minmax(0, 1fr)
    "advice counter" minmax(3.25rem, auto)
    / minmax(0, 1fr) 21rem;
  gap: 0 1.5rem;
  max-width: 90rem;
  height: 100dvh;
  margin-inline: auto;
  padding-inline: 1.25rem;
  background: none;
}

header {
  grid-area: header;
  display: flex;
  gap: 0.25rem 0.75rem;
  align-items: center;
  padding-top: 0.6rem;
}

h2 { font-family: var(--font-heading); }

h1 {
  margin: 0 auto 0 0;
  color: #ffb347;
  font-size: 1.9rem;
  font-style: italic;
  white-space: nowrap;
}

[role="tablist"] {
  gap: 0.3rem;
  min-width: 0;
  margin: 0;
  padding: 0.2rem;
  border: none;
  box-shadow: none;
}

[role="tab"] {
  height: auto;
  padding: 0.2rem 0.35rem;
  border: 1px solid transparent;
  border-radius: 0.6rem;
  background: rgb(255 255 255 / 0.05);
  box-shadow: none;
}

[role="tab"]:hover { background: rgb(255 255 255 / 0.11); }

[role="tab"][aria-selected="true"] {
  border-color: #ffb347;
  background: #4b2707;
}

.tools { display: flex; }

/* This scrolls by itself, so that a longer ticket never moves the pan. */
.counter {
  grid-area: counter;
  margin-inline: -0.4rem;
  padding: max(0px, 50dvh - 21rem) 0.4rem 0;
  overflow-y: auto;
}

.ticket {
  grid-area: ticket;
  padding: 0.6rem 0 0;
}

.stage {
  grid-area: stage;
  display: grid;
  place-content: center;
  container-type: size;
}

/* The picture is 8 wide by 7 high, and as large as fits. */
canvas {
  width: min(100cqw, 100cqh * 8 / 7);
  aspect-ratio: 8 / 7;
  cursor: crosshair;
  touch-action: none;
  user-select: none;
}

.advice {
  grid-area: advice;
  display: grid;
  margin: 0;
  padding-bottom: 0.2rem;
  color: #f6dfc0;
  font-size: 1.05rem;
  text-align: center;
  text-wrap: balance;
}

.advice span, .advice::after {
  grid-area: 1 / 1;
  align-self: start;
}

.advice::after {
  content: attr(data-longest);
  visibility: hidden;
}

.panel {
  grid-area: panel;
  display: grid;
  gap: 0.9rem;
  align-content: start;
  padding-block: 0.9rem 0.5rem;
}

.buttons {
  display: flex;
  flex-wrap: wrap;
  gap: 0.5rem;
}

.buttons button {
  flex: 1 1 40%;
  min-height: 2.6rem;
}

.buttons kbd kbd {
  border: none;
  background: rgb(128 128 128 / 0.22);
  box-shadow: none;
  color: inherit;
}

@media (hover: none) and (pointer: coarse) {
  .buttons kbd { display: none; }
}

/* On a phone, or in a tall window, everything is in one column. */
@media (max-width: 40rem), (max-aspect-ratio: 9 / 10) {
  main {
    grid-template: "header" "ticket" "stage" "verdict" "advice" "panel" 1fr / minmax(0, 1fr);
    max-width: 44rem;
    height: auto;
    padding-inline: 0.75rem;
  }

  header { flex-wrap: wrap; }

  .counter { display: contents; }

  h1 { font-size: 1.5rem; }

  #menu {
    order: 1;
    width: 100%;
  }

  .ticket { padding-top: 0.3rem; }

  /* A finger on the pan pours, so the pan can't fill the screen, or there'd be no way to scroll. */
  .stage {
    justify-self: stretch;
    aspect-ratio: 8 / 7;
    max-height: 85svh;
    margin-inline: -0.75rem;
  }

  .advice {
    min-height: 2.6em;
    padding: 0;
    font-size: 0.9rem;
    line-height: 1.3;
  }

  /* Here the advice can grow downward. */
  .advice::after { content: none; }

  /* If the page got shorter while it was scrolled to its end, the pan would move. */
  .panel {
    min-height: 15.5rem;
    padding-top: 0.3rem;
  }

  /* After a lift, the buttons go in one row above the tally, so that Next order is in sight. */
  .panel:has(.tally) { gap: 0.4rem; }

  .tally + .buttons {
    flex-wrap: nowrap;
    order: -1;
  }

  .tally + .buttons button {
    flex-basis: auto;
    padding-inline: 0.3rem;
  }

  .tally + .buttons kbd { display: none; }

  /* There's no time to scroll at the stall, so the pan has what room the rest leaves. */
  .at-stall .stage {
    width: calc(100% + 1.5rem);
    max-height: clamp(15.4rem, 100svh - 31.4rem, 85svh);
  }

  .at-stall .ticket { padding-top: 0; }

  .at-stall .panel {
    gap: 0.4rem;
    min-height: 0;
    padding-block: 0.1rem 0.25rem;
  }

  .at-stall .gauges { gap: 0.25rem; }

  .at-stall .keys { display: none; }
}

/* From this width, the stall's advice is never more than a line. */
@media (min-width: 23rem) {
  .at-stall .advice { min-height: 0; }
}

/* On a phone that's held sideways, the pan has the whole height. */
@media (max-height: 30rem) and (min-aspect-ratio: 9 / 10) and (min-width: 40.01rem) {
  main {
    grid-template:
      "stage  header" auto
      "stage  counter" minmax(0, 1fr)
      "advice counter" minmax(2.25rem, auto)
      / minmax(0, 1fr) 20rem;
  }

  h1 { display: none; }

  .advice {
    font-size: 0.8rem;
    line-height: 1.2;
  }

  .at-stall .buttons { order: -1; }
}
