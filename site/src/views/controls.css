.remedies {
  display: grid;
  grid-template-columns: 1fr 1fr;
  gap: 0.6rem;
}

.remedies button {
  height: 3.1rem;
  padding: 0;
  color: var(--midnight);
  font: 800 1rem var(--font-heading);
}

.remedies :global(svg) {
  width: 1.4rem;
  height: 1.4rem;
}

.remedies .water { background: #9fe0ff }

.remedies [aria-pressed="true"] {
  color: var(--cream);
  background: var(--indigo);
}

.remedies button:enabled:active {
  translate: 0 3px;
  box-shadow: 0 1px 0 var(--midnight);
}

.remedies button:disabled {
  opacity: 1;
  color: #85795c;
  background: #e9d9b4;
}

div.toolbar {
  display: flex;
  justify-content: space-between;
  padding: 0.35rem 0.4rem;
}

.toolbar .ghost { color: var(--midnight) }
.toolbar .ghost:enabled:hover { background: #ffe4a6 }
