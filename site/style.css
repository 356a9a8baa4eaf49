@import "stet/look";

@palette { color: #1d2472 }

:root {
  --midnight: #0e0f38;
  --indigo: #1d2472;
  --marigold: #ffb012;
  --cream: #fff4dc;
  --chili: #d81f0f;
  --ash: #626b96;
}

body {
  background: #f9ab1c url(/cloth.svg) center top;
}

.game {
  display: grid;
  place-content: center;
  min-height: 100dvh;
  color: var(--midnight);
  background: none;
}

/* The tongue */

.stage {
  position: relative;
  width: calc((100dvh - 1.5rem) * 0.86);
}

.stage canvas {
  display: block;
  width: 100%;
  aspect-ratio: 860 / 1000;
}
