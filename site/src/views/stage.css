.stage {
  position: relative;
  container-type: inline-size;
}

canvas {
  display: block;
  width: 100%;
  aspect-ratio: 860 / 1000;
  touch-action: none;
  border-radius: 1.5rem;
  cursor: grab;
  user-select: none;
  -webkit-tap-highlight-color: transparent;
}

canvas:active { cursor: grabbing }

/* The signs hang over the lips, and pile up from the teeth, so that they cover no ring. */
.signs {
  position: absolute;
  inset: 0 0 83%;
  display: flex;
  flex-direction: column;
  justify-content: flex-end;
  align-items: center;
  font-size: clamp(0.7rem, 2.4cqw, 1.2rem);
  line-height: 1.25;
  pointer-events: none;
}

.bite {
  position: absolute;
  display: grid;
  justify-items: center;
  gap: 0;
  width: 27%;
  height: auto;
  translate: -50% -50%;
  background: none;
}

.bite :global(svg) {
  width: 100%;
  height: auto;
  filter: drop-shadow(0 0 1.2rem #ff6a2b);
  animation: sway 0.6s ease-in-out infinite alternate;
}

.bite span {
  padding: 0.35em 0.9em;
  border: 3px solid var(--midnight);
  border-radius: 2em;
  background: var(--cream);
  font: 800 clamp(0.8rem, 2.8cqw, 1.3rem) var(--font-heading);
  white-space: nowrap;
}

.bite:hover span { background: var(--marigold) }

@keyframes sway {
  from { rotate: -6deg }
  to { rotate: 6deg }
}

@media (prefers-reduced-motion: reduce) {
  .bite :global(svg) { animation: none }
}
