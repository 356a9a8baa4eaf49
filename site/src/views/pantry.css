nav.pantry {
  display: grid;
  grid-template-columns: repeat(auto-fit, minmax(10rem, 1fr));
  padding: 0.4rem;
}

button {
  display: grid;
  grid-template-columns: 2.6rem 1fr;
  gap: 0 0.35rem;
  align-items: center;
  padding: 0.3rem;
  border-radius: 0.6rem;
  font-size: 0.9rem;
  line-height: 1.2;
  text-align: start;
  white-space: nowrap;
}

button :global(svg) {
  grid-row: span 2;
  width: 2.6rem;
  height: 2.6rem;
}

button:hover { background: #ffe4a6 }

button[aria-pressed="true"] {
  color: var(--cream);
  background: var(--indigo);
}

small { color: inherit }
