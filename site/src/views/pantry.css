nav.pantry {
  display: grid;
  grid-template-columns: repeat(auto-fit, minmax(14rem, 1fr));
  padding: 0.4rem;
}

button {
  display: grid;
  grid-template-columns: 2.6rem 1fr auto;
  gap: 0 0.35rem;
  align-items: center;
  padding: 0.3rem;
  border-radius: 0.6rem;
  font-size: 0.9rem;
  line-height: 1.2;
  text-align: start;
  white-space: nowrap;
}

button :global(svg) {
  grid-row: span 2;
  width: 2.6rem;
  height: 2.6rem;
}

button:hover { background: #ffe4a6 }

button[aria-pressed="true"] {
  color: var(--cream);
  background: var(--indigo);
}

small {
  grid-column: 2;
  color: inherit;
}

.best,
.best-encore {
  grid-area: 1 / 3 / 3;
  padding: 0.2rem 0.45rem;
  border-radius: 1rem;
  color: var(--midnight);
  background: var(--marigold);
  font-size: 0.75rem;
  font-weight: 700;
}

.best:has(+ .best-encore),
.best-encore {
  grid-row: 1;
  padding: 0.1rem 0.35rem;
  text-align: center;
}

.best-encore {
  grid-row: 2;
  background: var(--lime);
}
