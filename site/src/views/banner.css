section.banner {
  display: flex;
  align-items: center;
  gap: 1.2em;
  width: max-content;
  max-width: 100%;
  padding: 0.6em 1em;
  pointer-events: auto;
}

hgroup { gap: 0 }

h2 {
  color: var(--chili);
  font-size: 1.7em;
}

button {
  flex: none;
  font-size: 1.05em;
  font-weight: 700;
}

.encore {
  color: var(--midnight);
  background: var(--marigold);
}

/* A phone has little room on the lips for two buttons, or for a sign under the scoreboard. */
@container (width < 30rem) {
  section.tight,
  section.banner:not(:first-child) {
    gap: 0.5em;
    padding: 0.15em 0.6em;
  }

  section.tight { font-size: min(1em, 3.65cqw) }
  .tight h2 { font-size: 1.5em }

  .tight button {
    padding-inline: 0.5em;
    line-height: 1.1;
  }

  .chorus .primary {
    flex: 0 1 min-content;
    min-width: 7.6em;
    white-space: normal;
  }

  .banner:not(:first-child) button {
    height: 1.5rem;
    min-height: 0;
    padding-block: 0;
  }
}
