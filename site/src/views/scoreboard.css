section.scoreboard {
  display: flex;
  gap: 0.9em;
  margin-bottom: auto;
  padding: 0.1em 0.8em;
  box-shadow: none;
  white-space: nowrap;
  scroll-margin-top: 0.5rem;
}

b { font-size: 1.2em }

/* Nothing shifts as the beats run down. */
.beats b {
  display: inline-block;
  min-width: 2ch;
  color: var(--chili);
  text-align: end;
}
