.notebook {
  --chart-text: 12px;
  container-type: inline-size;
  display: grid;
  grid-template-columns: minmax(0, 1fr);
  align-content: start;
  align-self: stretch;
  gap: 0.5rem;
  padding: 1rem 1.1rem;
  border: 1px solid var(--border);
  border-radius: 14px;
  background: var(--card);
}

h2, p { margin: 0 }

h2 {
  color: var(--muted-foreground);
  font-size: 0.75rem;
  letter-spacing: 0.09em;
  text-transform: uppercase;
}

.speed { font: 600 2.5rem / 1.25 var(--font-heading) }
.speed.measured { color: var(--honey) }
.reason { min-height: 3lh; color: var(--muted-foreground) }
.has-lapses .reason { min-height: 4lh }

@container (width < 21rem) {
  /* The reason gets room for its range and lapses, so that the table doesn't move when a home is chosen. */
  .reason { min-height: 4lh }
  .has-lapses .reason { min-height: 5lh }

  /* The charts shrink to fit, and their labels mustn't. */
  .notebook :global(svg) { --chart-text: 15px }

  /* A score such as "32 of 32" needs the room. */
  .notebook :global(:is(td, th)) { padding-inline: 0.15rem }
}

.notebook :global(:is(thead, tr, td, th)) { --row-background: var(--card); background: var(--card) }
.notebook :global(:is(td, th)) { height: 2.25rem; padding-block: 0 }

/* On a phone, a long reading takes two lines. */
.notebook :global(td:last-child) { white-space: normal; line-height: 1.1 }

ol { columns: 2; margin: 0; padding: 0; list-style: none; color: var(--muted-foreground); font-size: 0.85rem }
/* A long line hangs, so that it still reads as one answer. */
li { margin: 0; padding: 0 0 0 0.6rem; text-indent: -0.6rem; break-inside: avoid }

button { width: 7rem; justify-content: start; vertical-align: middle }
button[aria-pressed="true"] { box-shadow: 0 0 0 2px var(--honey) inset }
