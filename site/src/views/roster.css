header,
footer {
  display: flex;
  justify-content: space-between;
  align-items: baseline;
}

p { font-size: 0.85rem }

ul {
  display: grid;
  gap: 0.4rem;
  margin: 0.6rem 0;
  padding: 0;
}

li {
  --tone: var(--indigo);
  display: grid;
  grid-template-columns: auto 1fr auto;
  gap: 0 0.5rem;
  align-items: center;
  font-size: 0.82rem;
  white-space: nowrap;
}

.is-playing { --tone: #e08600 }
.is-fading { --tone: var(--chili) }

.is-numb,
.is-resting { --tone: var(--ash) }

.emblem {
  display: grid;
  grid-row: span 2;
  place-items: center;
  width: 1.9rem;
  height: 1.9rem;
  border-radius: 50%;
  color: white;
  background: var(--tone);
}

.emblem :global(svg) { width: 1rem }
.touchy { outline: 3px dotted #d81e5b }

.gauge {
  display: flex;
  grid-column: span 2;
  height: 6px;
  overflow: hidden;
  border-radius: 3px;
  background: #e9d9b4;
}

.gauge span { background: var(--tone) }

.gauge:has(+ .cue) { grid-column: 2 }

.cue {
  display: flex;
  justify-content: center;
  align-items: center;
  gap: 0.25em;
  width: 6.6em;
  border-radius: 1em;
  font-size: 0.75rem;
  font-weight: 700;
}

/* A row is no taller for its cue, so nothing jumps between calls. */
li:has(.cue) { line-height: 1.2 }
li:has(.cue) .caption { text-align: center }

.cue :global(svg) {
  width: 1em;
  height: 1em;
}

.join { background: var(--lime) }
.play_on { background: #ffe4a6 }
.stay_out { color: var(--ash) }

.stop {
  color: white;
  background: var(--chili);
}
