section.banner {
  position: absolute;
  bottom: 83%;
  left: 50%;
  display: flex;
  align-items: center;
  gap: 1.2em;
  width: max-content;
  max-width: 100%;
  padding: 0.6em 1em;
  font-size: clamp(0.7rem, 2.4cqw, 1.2rem);
  line-height: 1.25;
  translate: -50% 0;
}

hgroup { gap: 0 }

h2 {
  color: var(--chili);
  font-size: 1.7em;
}

button {
  flex: none;
  font-size: 1.05em;
  font-weight: 700;
}
