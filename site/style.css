@import "stet/look";

@palette { color: #1d2472 }

:root {
  --midnight: #0e0f38;
  --indigo: #1d2472;
  --marigold: #ffb012;
  --cream: #fff4dc;
  --chili: #d81f0f;
  --lime: #5ee08a;
  --ash: #626b96;
  --font-heading: "Cooper Black", Rockwell, "Roboto Slab", "DejaVu Serif", Georgia, serif;
}

body {
  background: #f9ab1c url(/cloth.svg) center top;
}

.game {
  display: flex;
  justify-content: center;
  align-items: center;
  gap: 1rem;
  min-height: 100dvh;
  padding: 0.75rem;
  color: var(--midnight);
  background: none;
  font-variant-numeric: tabular-nums;
}

/* The tongue is as tall as the window, if the wings leave it room. */
.stage { width: min((100svh - 1.5rem) * 0.86, 100vw - 38rem) }

.wing {
  display: grid;
  gap: 0.9rem;
  width: 17rem;
}

.panel {
  margin: 0;
  padding: 0.75rem 0.9rem;
  border: 3px solid var(--midnight);
  border-radius: 1rem;
  background: var(--cream);
  box-shadow: 0 4px 0 var(--midnight);
}

.panel p { margin: 0 }

h1.panel {
  display: grid;
  padding: 1.3rem 1rem 1.5rem;
  outline: 4px dotted var(--cream);
  outline-offset: -13px;
  color: var(--cream);
  background: var(--indigo);
  font: 900 3rem / 0.98 var(--font-heading);
  text-align: center;
}

h1 small {
  color: inherit;
  font: inherit;
  font-size: 0.45em;
}

h1 span:nth-of-type(1) { color: #ff5a45 }
h1 span:nth-of-type(2) { color: var(--marigold) }

h2 {
  margin: 0;
  font: 800 1.15rem var(--font-heading);
}

/* It has room for the longest advice, so that nothing jumps when that changes. */
.advice {
  display: grid;
  align-items: center;
  min-height: 7rem;
  font-size: 0.92rem;
  line-height: 1.35;
}

.advice.running-short {
  color: white;
  background: var(--chili);
  font-weight: 700;
}

/* In a window that's shorter than the wings, they scroll past the tongue. */
@media (width >= 62rem) {
  .game .stage {
    position: sticky;
    inset-block: 0.75rem;
  }
}

/* On a narrow screen, the wings' panels stack above and below the tongue. */
@media (width < 62rem) {
  .game {
    display: grid;
    grid-template-columns: minmax(0, 44rem);
    align-content: start;
    gap: 0.7rem;
    padding: 0.5rem 0.5rem 1rem;
  }

  .wing { display: contents }

  .stage {
    justify-self: center;
    width: min(100%, (100svh - 9rem) * 0.86);
  }

  h1.panel {
    display: block;
    padding: 0.5rem;
    outline: none;
    font-size: 1.5rem;
  }

  h1 small { font-size: 0.7em }

  .advice {
    order: 1;
    min-height: 5.7rem;
  }

  .toolbar { order: 2 }
  .roster { order: 3 }
  .pantry { order: 4 }
}

/* A phone on its side keeps the tongue in view, and scrolls the panels beside it. */
@media (width < 62rem) and (aspect-ratio > 3 / 2) {
  .game { padding-left: calc(86svh + 0.5rem) }

  .game .stage {
    position: fixed;
    inset: 0.5rem auto auto 0.5rem;
    width: calc((100svh - 1rem) * 0.86);
  }
}
