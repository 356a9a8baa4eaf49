dialog.help {
  display: grid;
  grid-template-columns: minmax(0, 1fr);
  gap: 0.7rem;
  width: 36rem;
  margin: auto;
  padding: 1.3rem 1.5rem;
  color: var(--midnight);
}

h2 {
  outline: none;
  font-size: 1.6rem;
}

p { color: inherit }

.help :global(dl) {
  display: grid;
  grid-template-columns: repeat(auto-fit, minmax(9rem, 1fr));
  gap: 0 1.5rem;
  margin: 0;
}

button { margin: 0 }
